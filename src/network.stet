// The stations as a plan has left them so far, and the choice of the next exchange.

part proofs/choice, proofs/network, proofs/quotes

import ./demand {
  Answers, BadEstimate, Demand, Failures, Model, are_all_answers_usable, is_answered_by,
  is_to_blame,
}
import ./exchange { Exchange, Stop }
import ./outlook { Outlook, would_reverse }
import ./ranking { Pool, Ranking }
import ./rules {
  Stock, after_exchange, after_first_trip, allows_sites, beats, failures_at, failures_in,
  givers_spare, has_same_limits, is_best_choice, is_made_of_modules, terms_allow, is_within_limits,
  is_within_one_change, layout_of, opened_after, reverses, saving_of, site_allows, takers_room,
  touches, wins_tie, with_site,
}
import ./station { ModuleSize, Station }
import ./terms { Terms }

pub data Offer { exchange: Exchange, saving: Failures }

pub type Network {
  pub readonly terms: Terms,
  // The stations where docks have been added or removed, in the order of their first such change.
  pub readonly opened: Set<Size>,
  outlooks: List<Outlook>,
  ranking: Ranking,
  answers: Answers,
}
  claim @terms.flaw() is none
  claim every index, outlook in @outlooks {
    outlook.index == index and outlook.module_size == @terms.module_size
  }
  claim every index in @opened { index < @outlooks.size }
  claim @ranking.is_up_to_date(@outlooks, @open_pool())

// Open sites are only ranked apart if there's a limit, since they have no advantage otherwise.
fn has_open_pool(terms: Terms) -> Bool { terms.most_sites is not none }

spec fn Network.open_pool(self) -> [Size] {
  if has_open_pool(@terms) { @opened.keys() } else { [] }
}

pub spec fn Network.agrees_with(self, model: Model) -> Bool {
  @answers.agree_with(model) and every outlook in @outlooks { outlook.agrees_with(model) }
}

pub spec fn Network.model(self) -> Model { @answers.model() }

pub spec fn Network.has_every_answer(self) -> Bool { @answers.has_every_answer() }

pub spec fn Network.has_answers_of(self, earlier: Network) -> Bool {
  @answers.has_answers_of(earlier.answers)
}

// The site allows these numbers, and the question is a new one.
pub spec fn Network.may_ask(self, index: Size, docks: u32, bikes: u32) -> Bool {
  site_allows(@current_stations(), index, docks, bikes)
    and not @answers.has((index, docks, bikes))
    and Demand.estimate(index, docks, bikes) never called
}

pub fn Network.new(stations: [Station], terms: Terms) -> Network {
  proved require terms.flaw() is none
  proved require every station in stations { station.flaw() is none }
  claim before Demand.estimate(index, docks, bikes) {
    site_allows(stations, index, docks, bikes) and Demand.estimate(index, docks, bikes) never called
  }

  claim before Demand.estimate(index, docks, bikes) {
    layout_of(stations).get(index) is some(stock)
      and is_within_one_change(stock, docks, bikes, terms.module_size)
  }

  claim succeeds == are_all_answers_usable()
  claim if fails BadEstimate(bad) { is_to_blame(bad) }
  claim if succeeds {
    result.terms == terms and result.current_stations() == stations and result.has_every_answer()
  }

  claim if succeeds {
    result.starting_stations() == stations and result.opened.is_empty()
  }

  claim every model: Model {
    if succeeds and is_answered_by(model) { result.agrees_with(model) }
  }

  var outlooks = List<Outlook>(), ranking = Ranking.new(), answers = Answers.new()
  for index, station in stations {
    outlook = Outlook.new(index, station, station, terms.module_size, edit answers)
    ranking.add(:everywhere, outlook)
    outlooks.push(outlook)
  }

  Network { terms, opened: Set(), outlooks, ranking, answers }
}

// The stations as the exchanges so far have left them.
pub fn Network.stations(self) -> List<Station> { @outlooks.map(outlook => outlook.station) }

// The same, for proofs, which can't take it that code that builds a list returns.
pub spec fn Network.current_stations(self) -> [Station] {
  @outlooks.map(outlook => outlook.station)
}

// The stations as they were given.
pub spec fn Network.starting_stations(self) -> [Station] { @outlooks.map(outlook => outlook.start) }

pub spec fn Network.layout(self) -> [Stock] { layout_of(@current_stations()) }

// Returns the failures at all the stations together, or none if that's too many to count.
pub fn Network.failures(self) -> Failures? {
  claim if result is some(total) { total >= 0 }
  claim every model: Model {
    if @agrees_with(model) {
      match result {
        some(total) => total.units == failures_in(model, @layout())
        none => failures_in(model, @layout()) > Int.max_value()
      }
    }
  }

  var total: Failures = 0
  for done, outlook in @outlooks {
    invariant every model: Model {
      if @agrees_with(model) { total.units == failures_in(model, @layout()[..done]) }
    }

    proof @no_part_exceeds_the_whole(done + 1)
    total = try total.checked_add(outlook.failures)
  }

  total
}

// What the outlooks say that these stops would save, in millionths.
pub spec fn Network.quoted(self, stops: [Stop]) -> Int { stops.sum(stop => @quoted_at(stop)) }

spec fn Network.quoted_at(self, stop: Stop) -> Int {
  outlook = @outlooks.get(stop.index) else return 0
  outlook.saving(stop.change)?.units else 0
}

// Each of its stations can take its change, within its limits and without reversing an earlier one.
pub spec fn Network.can_carry_out(self, exchange: Exchange) -> Bool {
  is_made_of_modules(exchange, @terms.module_size)
    and not exchange.repeats_a_station()
    and every stop in exchange.stops() { @can_make_stop(stop) }
}

spec fn Network.can_make_stop(self, stop: Stop) -> Bool {
  outlook = @outlooks.get(stop.index) else return false
  outlook.station.after(stop.change, @terms.module_size) is not none
    and not would_reverse(stop.change, outlook.start, outlook.station)
}

// It can be carried out, and it wouldn't open too many sites.
pub spec fn Network.is_on_offer(self, exchange: Exchange) -> Bool {
  @can_carry_out(exchange) and terms_allow(exchange, @terms, @opened.keys())
}

// Its exchange is on offer, its saving is the quoted one, and that's at least the least saving.
pub spec fn Network.is_worth_listing(self, offer: Offer) -> Bool {
  @is_on_offer(offer.exchange)
    and offer.saving >= @terms.least_saving
    and offer.saving.units == @quoted(offer.exchange.stops())
}

pub spec fn Network.has_nothing_better(self, chosen: Offer?, may_move_a_module: Bool) -> Bool {
  opaque

  every rival: Exchange {
    if @is_on_offer(rival) {
      not beats(
        rival,
        @quoted(rival.stops()),
        chosen,
        @starting_stations(),
        @terms,
        may_move_a_module,
      )
    }
  }
}

// Bikes are free to move and docks aren't, so a dock is only offered when no bike alone would help.
pub fn Network.best_offer(self, may_move_a_module: Bool) -> Offer? {
  claim if result is some(offer) {
    @is_worth_listing(offer) and (may_move_a_module or offer.exchange is :bike(_, _))
  }

  // Nothing in the whole city should have been chosen instead, whether or not it was shortlisted.
  claim @has_nothing_better(result, may_move_a_module)

  prove every rival: Exchange {
    if @is_on_offer(rival) { @can_replace(@among_leaders(rival), rival) }
  } by {
    @leaders_are_no_worse(rival)
  }

  if @best_of(@ranking.bike_shortlist()) is some(offer) { return offer }
  if may_move_a_module { @best_of(@ranking.dock_shortlist(@terms.module_size)) } else { none }
}

spec fn Network.is_no_better_than(self, rival: Exchange, best: Offer?) -> Bool {
  if not @is_on_offer(rival) { return true }
  quote = @quoted(rival.stops())
  offer = best else return quote < @terms.least_saving.units
  if quote != offer.saving.units { return quote < offer.saving.units }
  not wins_tie(rival, offer.exchange, @starting_stations())
}

// Returns the first of the best exchanges, or none if none of them helps.
fn Network.best_of(self, shortlist: [Exchange]) -> Offer? {
  proved require every exchange in shortlist { @ranking.is_among_leaders(exchange) }
  proved require every exchange in shortlist { is_made_of_modules(exchange, @terms.module_size) }
  claim if result is some(offer) { @is_worth_listing(offer) and shortlist.has(offer.exchange) }
  claim every rival in shortlist { @is_no_better_than(rival, result) }

  var best: Offer? = none
  for done, exchange in shortlist {
    invariant if best is some(offer) {
      @is_worth_listing(offer) and shortlist[..done].has(offer.exchange)
    }

    invariant every rival in shortlist[..done] { @is_no_better_than(rival, best) }

    proof @ranking.leaders_exist(@outlooks, @open_pool())
    saving = @saving(exchange) else continue
    if saving < @terms.least_saving { continue }

    candidate = Offer { exchange, saving }
    if best is some(offer) and not @is_better(candidate, offer) { continue }
    if @can_open_sites_for(exchange) { best = candidate }
  }

  best
}

fn Network.is_better(self, a: Offer, b: Offer) -> Bool {
  proved require @can_carry_out(a.exchange), @can_carry_out(b.exchange)
  claim if a.saving == b.saving {
    result == wins_tie(a.exchange, b.exchange, @starting_stations())
  }

  if a.saving != b.saving { return a.saving > b.saving }
  @precedence(a.exchange) > @precedence(b.exchange)
}

// Of two exchanges that save the same, the one with the greater precedence wins. The fields are
// compared in order.
data Precedence {
  negated_stops: Int,
  negated_bikes: Int,
  // These are for the stations that give and take docks, so a bike alone has neither.
  givers_leeway: Int = 0,
  takers_leeway: Int = 0,
}

Precedence is Ordered

fn Network.precedence(self, exchange: Exchange) -> Precedence {
  proved require @can_carry_out(exchange)

  // Building the list of `stops` for each tie would add up to a fifth to the work of planning.
  bikes = exchange.bikes_moved()
  (stops, giver, taker) = match exchange {
    :bike(_, _) => return Precedence { negated_stops: -2, negated_bikes: -1 }
    :empty_dock(from, to) | :occupied_dock(from, to) | :module(from, to, _, _) => (2, from, to)
    :dock_then_bike(from, _, to) | :bike_then_dock(from, _, to) => (3, from, to)
  }

  Precedence {
    negated_stops: -stops,
    negated_bikes: -Int(bikes),
    givers_leeway: @outlooks[giver].leeway(:lose_module(bikes)),
    takers_leeway: @outlooks[taker].leeway(:gain_module(bikes)),
  }
}

// Whether the sites that an exchange would open are still within the city's limit.
fn Network.can_open_sites_for(self, exchange: Exchange) -> Bool {
  proved require not exchange.repeats_a_station()
  claim result == allows_sites(@terms, opened_after(@opened.keys(), exchange).size)

  most = @terms.most_sites else return true
  more = exchange.stops().count(stop => stop.change.moves_docks() and not @opened.has(stop.index))
  @opened.size + more <= most
}

// Returns how many failures an exchange would save, or none if it can't be carried out.
fn Network.saving(self, exchange: Exchange) -> Failures? {
  proved require every stop in exchange.stops() { stop.index < @outlooks.size }
  proved require is_made_of_modules(exchange, @terms.module_size)
  claim (result is not none) == @can_carry_out(exchange)
  claim if result is some(saving) { saving.units == @quoted(exchange.stops()) }

  if exchange.repeats_a_station() { return none }

  var total: Failures = 0
  for stop in exchange.stops() { total += try @outlooks[stop.index].saving(stop.change) }
  total
}

// Carries out an exchange that was just offered, and refreshes only the stations that it touches.
pub fn Network.carry_out(edit self, exchange: Exchange) {
  proved require @can_carry_out(exchange)
  claim before Demand.estimate(index, _, _) { touches(exchange, index) }
  claim before Demand.estimate(index, docks, bikes) { (old self).may_ask(index, docks, bikes) }
  claim before Demand.estimate(index, docks, bikes) {
    after_exchange(old @layout(), exchange).get(index) is some(stock)
      and is_within_one_change(stock, docks, bikes, old @terms.module_size)
  }

  claim succeeds == are_all_answers_usable()
  claim if fails BadEstimate(bad) { is_to_blame(bad) }
  claim if succeeds { @layout() == after_exchange(old @layout(), exchange) }
  claim @terms == old @terms
  claim if succeeds {
    @opened.keys() == opened_after((old @opened).keys(), exchange)
  }

  claim if succeeds { @has_every_answer() and @has_answers_of(old self) }
  claim if succeeds { @starting_stations() == old @starting_stations() }
  claim every model: Model {
    if succeeds and is_answered_by(model) and (old self).agrees_with(model) {
      @agrees_with(model)
        and failures_in(model, @layout())
          == failures_in(model, old @layout()) - (old self).quoted(exchange.stops())
    }
  }

  proof each_stop_is_final(@layout(), exchange, @terms.module_size)
  stops = exchange.stops()
  for done, stop in stops {
    invariant @has_every_answer() and @has_answers_of(old self)
    invariant @starting_stations() == old @starting_stations()
    invariant @layout() == after_stops(old @layout(), stops[..done], @terms.module_size)
    invariant every later in stops[done..] {
      identical(@outlooks[later.index], (old @outlooks)[later.index])
    }

    invariant every model: Model {
      if is_answered_by(model) and (old self).agrees_with(model) {
        @agrees_with(model)
          and failures_in(model, @layout())
            == failures_in(model, old @layout()) - (old self).quoted(stops[..done])
      }
    }

    // No earlier stop has touched this station, so its quote still stands.
    prove (old self).quoted(stops[..done + 1])
      == (old self).quoted(stops[..done]) + @quoted_at(stop)
    @change_station(stop)
  }

  proof stops_make_the_exchange(old @layout(), exchange, @terms.module_size)
}

fn Network.change_station(edit self, stop: Stop) {
  proved require @can_make_stop(stop)
  claim before Demand.estimate(index, docks, bikes) {
    index == stop.index
      and (old self).may_ask(index, docks, bikes)
      and is_within_one_change(
        after_stop(old @layout(), stop, old @terms.module_size)[index],
        docks,
        bikes,
        old @terms.module_size,
      )
  }

  claim if succeeds {
    was_open = (old @opened).keys()
    @opened.keys()
      == if stop.change.moves_docks() { with_site(was_open, stop.index) } else { was_open }
  }

  claim if succeeds {
    @layout() == after_stop(old @layout(), stop, old @terms.module_size)
  }

  claim if succeeds { @has_every_answer() and @has_answers_of(old self) }
  claim if succeeds { @starting_stations() == old @starting_stations() }
  claim every model: Model {
    if succeeds and is_answered_by(model) and (old self).agrees_with(model) {
      @agrees_with(model)
        and failures_in(model, @layout())
          == failures_in(model, old @layout()) - (old self).quoted_at(stop)
    }
  }

  proof one_station_changes(@layout(), stop, @terms.module_size)
  station = @outlooks[stop.index].station.after(stop.change, @terms.module_size)
    else panic("an offer only has changes that its stations can take")
  spec earlier = self
  start = @outlooks[stop.index].start
  refreshed = Outlook.new(stop.index, start, station, @terms.module_size, edit @answers)
  if stop.change.moves_docks() { @opened.add(stop.index) }
  is_in_open_pool = has_open_pool(@terms) and @opened.has(stop.index)
  @ranking.refresh(@outlooks[stop.index], refreshed, is_in_open_pool)
  @outlooks[stop.index] = refreshed

  proof @ranking.stays_up_to_date(
    earlier.ranking,
    earlier.outlooks,
    @outlooks[stop.index],
    earlier.open_pool(),
    @open_pool(),
  )
}
