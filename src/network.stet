// The stations as a plan has left them so far, and the choice of the next exchange.

import ./demand { Answers, Failures }
import ./exchange { Exchange, Stop }
import ./outlook { Outlook }
import ./ranking { Ranking }
import ./station { Station }

// A saving comes from up to six answers, each rounded by up to half a millionth. A smaller one than
// this might be nothing but that rounding.
const min_saving: Failures = 0.000004

pub data Offer { exchange: Exchange, saving: Failures }

pub type Network { outlooks: List<Outlook>, ranking: Ranking, answers: Answers }

pub fn Network.new(stations: [Station]) -> Network {
  var outlooks = List<Outlook>(), ranking = Ranking.new(), answers = Answers.new()
  for index, station in stations {
    outlook = Outlook.new(index, station, edit answers)
    ranking.add(outlook)
    outlooks.push(outlook)
  }

  Network { outlooks, ranking, answers }
}

pub fn Network.stations(self) -> List<Station> { @outlooks.map(outlook => outlook.station) }

// Returns the failures at all the stations together, or none if that's too many to count.
pub fn Network.failures(self) -> Failures? {
  var total: Failures = 0
  for outlook in @outlooks { total = try total.checked_add(outlook.failures) }
  total
}

// Bikes are free to move and docks aren't, so a dock is only offered when no bike alone would help.
pub fn Network.best_offer(self, may_move_a_dock: Bool) -> Offer? {
  if @best_of(@ranking.bike_shortlist()) is some(offer) { return offer }
  if may_move_a_dock { @best_of(@ranking.dock_shortlist()) } else { none }
}

// Returns the first of the exchanges that save most, or none if none of them helps.
fn Network.best_of(self, shortlist: [Exchange]) -> Offer? {
  var best: Offer? = none
  for exchange in shortlist {
    saving = @saving(exchange) else continue
    if saving < min_saving or (best is some(offer) and saving <= offer.saving) { continue }
    best = Offer { exchange, saving }
  }

  best
}

// Returns how many failures an exchange would save, or none if it can't be carried out.
fn Network.saving(self, exchange: Exchange) -> Failures? {
  if exchange.repeats_a_station() { return none }

  var total: Failures = 0
  for stop in exchange.stops() { total += try @outlooks[stop.index].saving(stop.change) }
  total
}

// Carries out an exchange that was just offered, and refreshes only the stations that it touches.
pub fn Network.carry_out(edit self, exchange: Exchange) {
  for stop in exchange.stops() { @change_station(stop) }
}

fn Network.change_station(edit self, stop: Stop) {
  station = @outlooks[stop.index].station.after(stop.change)
    else panic("an offer only has changes that its stations can take")
  refreshed = Outlook.new(stop.index, station, edit @answers)
  @ranking.remove(@outlooks[stop.index])
  @ranking.add(refreshed)
  @outlooks[stop.index] = refreshed
}
