// The stations as a plan has left them so far, and the choice of the next exchange.

import ./demand { Answers, Failures }
import ./exchange { Exchange, Stop }
import ./outlook { Outlook }
import ./ranking { Ranking }
import ./rules { Stock, after_exchange, has_same_limits, has_same_totals, layout_of }
import ./station { Station }

// A saving comes from up to six answers, each rounded by up to half a millionth. A smaller one than
// this might be nothing but that rounding.
const min_saving: Failures = 0.000004

pub data Offer { exchange: Exchange, saving: Failures }

pub type Network { outlooks: List<Outlook>, ranking: Ranking, answers: Answers }

pub fn Network.new(stations: [Station]) -> Network {
  proved require every station in stations { station.flaw() is none }
  claim if succeeds { result.stations() == stations }

  var outlooks = List<Outlook>(), ranking = Ranking.new(), answers = Answers.new()
  for index, station in stations {
    outlook = Outlook.new(index, station, edit answers)
    ranking.add(outlook)
    outlooks.push(outlook)
  }

  Network { outlooks, ranking, answers }
}

pub fn Network.stations(self) -> List<Station> { @outlooks.map(outlook => outlook.station) }

// Returns the failures at all the stations together, or none if that's too many to count.
pub fn Network.failures(self) -> Failures? {
  var total: Failures = 0
  for outlook in @outlooks { total = try total.checked_add(outlook.failures) }
  total
}

pub spec fn Network.offers(self, offer: Offer) -> Bool {
  @allows(offer.exchange) and offer.saving >= min_saving
}

pub spec fn Network.allows(self, exchange: Exchange) -> Bool {
  not exchange.repeats_a_station() and every stop in exchange.stops() {
    stop.index < @outlooks.size and @outlooks[stop.index].station.after(stop.change) is not none
  }
}

// Bikes are free to move and docks aren't, so a dock is only offered when no bike alone would help.
pub fn Network.best_offer(self, may_move_a_dock: Bool) -> Offer? {
  claim if result is some(offer) {
    @offers(offer) and (may_move_a_dock or offer.exchange is :bike(_, _))
  }

  if @best_of(@ranking.bike_shortlist()) is some(offer) { return offer }
  if may_move_a_dock { @best_of(@ranking.dock_shortlist()) } else { none }
}

// Returns the first of the exchanges that save most, or none if none of them helps.
fn Network.best_of(self, shortlist: [Exchange]) -> Offer? {
  claim if result is some(offer) { @offers(offer) and shortlist.has(offer.exchange) }

  var best: Offer? = none
  for exchange in shortlist {
    saving = @saving(exchange) else continue
    if saving < min_saving or (best is some(offer) and saving <= offer.saving) { continue }
    best = Offer { exchange, saving }
  }

  best
}

// Returns how many failures an exchange would save, or none if it can't be carried out.
fn Network.saving(self, exchange: Exchange) -> Failures? {
  claim (result is not none) == @allows(exchange)

  if exchange.repeats_a_station() { return none }

  var total: Failures = 0
  for stop in exchange.stops() { total += try @outlooks[stop.index].saving(stop.change) }
  total
}

// Carries out an exchange that was just offered, and refreshes only the stations that it touches.
pub fn Network.carry_out(edit self, exchange: Exchange) {
  proved require @allows(exchange)
  claim if succeeds {
    layout_of(@stations()) == after_exchange(layout_of(old @stations()), exchange)
  }

  claim if succeeds { has_same_limits(@stations(), old @stations()) }

  stops = exchange.stops()
  for done, stop in stops {
    invariant has_same_limits(@stations(), old @stations())
    invariant layout_of(@stations()) == after_stops(layout_of(old @stations()), stops[..done])
    invariant every later in stops[done..] {
      @outlooks[later.index].station == (old @outlooks)[later.index].station
    }

    @change_station(stop)
  }

  proof stops_make_the_exchange(layout_of(old @stations()), exchange)
}

fn Network.change_station(edit self, stop: Stop) {
  claim if succeeds {
    layout_of(@stations()) == after_stop(layout_of(old @stations()), stop)
  }

  claim if succeeds { has_same_limits(@stations(), old @stations()) }

  station = @outlooks[stop.index].station.after(stop.change)
    else panic("an offer only has changes that its stations can take")
  refreshed = Outlook.new(stop.index, station, edit @answers)
  @ranking.remove(@outlooks[stop.index])
  @ranking.add(refreshed)
  @outlooks[stop.index] = refreshed
}

spec fn after_stop(layout: [Stock], stop: Stop) -> [Stock] {
  stock = layout.get(stop.index) else return layout
  layout.with_item_at(stop.index, Stock {
    docks: stock.docks + stop.change.docks,
    bikes: stock.bikes + stop.change.bikes,
  })
}

spec fn after_stops(layout: [Stock], stops: [Stop]) -> [Stock] {
  last = stops.last() else return layout
  after_stop(after_stops(layout, stops[..stops.size - 1]), last)
}

proof fn stops_make_the_exchange(layout: [Stock], exchange: Exchange) {
  require not exchange.repeats_a_station(),
    every stop in exchange.stops() { stop.index < layout.size }
  claim after_stops(layout, exchange.stops()) == after_exchange(layout, exchange) by {
    cases exchange
    unfold after_stops(layout, exchange.stops()) 4
  }
}
