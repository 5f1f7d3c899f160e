// The terms in which `plan_with_terms` and `Plan.sheet` make their promises. They're written from
// what a crew does, and call none of the planner's code.

part proofs/rules

import /docks { Step }
import ./demand { Estimate, Failures, Model }
import ./exchange { Exchange }
import ./network { Offer }
import ./sheet { Line }
import ./station { Flaw, Station }
import ./terms { BadTerm, Terms }

// What stands at one station. A layout is a list of these.
pub spec data Stock { docks: Int, bikes: Int }

pub spec fn layout_of(stations: [Station]) -> [Stock] {
  stations.map(station => Stock { docks: station.docks, bikes: station.bikes })
}

// A trip to a station that doesn't exist leaves no layout, which can't be within the limits.
spec fn after_trip(layout: [Stock], from: Size, to: Size, docks: Int, bikes: Int) -> [Stock] {
  claim result.is_empty() or (result.size == layout.size and has_same_totals(result, layout))

  if from >= layout.size or to >= layout.size { return [] }
  loaded = layout.with_item_at(from, Stock {
    docks: layout[from].docks - docks,
    bikes: layout[from].bikes - bikes,
  })

  loaded.with_item_at(to, Stock {
    docks: loaded[to].docks + docks,
    bikes: loaded[to].bikes + bikes,
  })
}

pub spec fn after_exchange(layout: [Stock], exchange: Exchange) -> [Stock] {
  opaque

  claim result.is_empty() or (result.size == layout.size and has_same_totals(result, layout))

  match exchange {
    :bike(from, to) => after_trip(layout, from, to, 0, 1)
    :empty_dock(from, to) => after_trip(layout, from, to, 1, 0)
    :occupied_dock(from, to) => after_trip(layout, from, to, 1, 1)
    :dock_then_bike(dock_from, bike_from, to) =>
      after_trip(after_trip(layout, dock_from, to, 1, 0), bike_from, to, 0, 1)
    :bike_then_dock(from, bike_to, dock_to) =>
      after_trip(after_trip(layout, from, bike_to, 0, 1), from, dock_to, 1, 0)
    :module(from, to, docks, bikes) => after_trip(layout, from, to, docks, bikes)
  }
}

// An exchange among three stations takes two trips, and any other takes just one.
pub spec fn after_first_trip(layout: [Stock], exchange: Exchange) -> [Stock] {
  opaque

  claim result.is_empty() or has_same_totals(result, layout)

  match exchange {
    :bike(_, _) | :empty_dock(_, _) | :occupied_dock(_, _) | :module(_, _, _, _) =>
      after_exchange(layout, exchange)
    :dock_then_bike(dock_from, _, to) => after_trip(layout, dock_from, to, 1, 0)
    :bike_then_dock(from, bike_to, _) => after_trip(layout, from, bike_to, 0, 1)
  }
}

pub spec fn touches(exchange: Exchange, index: Int) -> Bool {
  match exchange {
    :bike(a, b) | :empty_dock(a, b) | :occupied_dock(a, b) | :module(a, b, _, _) =>
      index == a or index == b
    :dock_then_bike(a, b, c) | :bike_then_dock(a, b, c) => index == a or index == b or index == c
  }
}

// The station that gives docks.
pub spec fn giver_in(exchange: Exchange) -> Size? {
  match exchange {
    :bike(_, _) => none
    :empty_dock(from, _) | :occupied_dock(from, _) | :module(from, _, _, _) => from
    :dock_then_bike(from, _, _) | :bike_then_dock(from, _, _) => from
  }
}

// The station that takes docks.
pub spec fn taker_in(exchange: Exchange) -> Size? {
  match exchange {
    :bike(_, _) => none
    :empty_dock(_, to) | :occupied_dock(_, to) | :module(_, to, _, _) => to
    :dock_then_bike(_, _, to) | :bike_then_dock(_, _, to) => to
  }
}

pub spec fn docks_in(exchange: Exchange) -> Int {
  if exchange is :module(_, _, docks, _) { return docks }
  if exchange is :bike(_, _) { 0 } else { 1 }
}

pub spec fn bikes_in(exchange: Exchange) -> Int {
  if exchange is :module(_, _, _, bikes) { return bikes }
  if exchange is :empty_dock(_, _) { 0 } else { 1 }
}

// It moves just a bike, or else just one module, which is at most full. Only modules of one can go
// among three stations, and they're never written as a `module`.
pub spec fn is_made_of_modules(exchange: Exchange, module_size: Int) -> Bool {
  match exchange {
    :bike(_, _) => true
    :empty_dock(_, _) | :occupied_dock(_, _) => module_size == 1
    :dock_then_bike(_, _, _) | :bike_then_dock(_, _, _) => module_size == 1
    :module(_, _, docks, bikes) => module_size > 1 and docks == module_size and bikes <= docks
  }
}

pub spec fn has_changed_by_modules(layout: [Stock], stations: [Station], module_size: u32) -> Bool {
  opaque

  module_size > 0 and layout.size == stations.size and every index, stock in layout {
    (stock.docks - stations[index].docks).floor_mod(module_size) == 0
  }
}

// The stations that have been opened once this exchange is done too, in order of opening.
pub spec fn opened_after(opened: [Size], exchange: Exchange) -> [Size] {
  giver = giver_in(exchange) else return opened
  taker = taker_in(exchange) else return opened
  with_site(with_site(opened, giver), taker)
}

pub spec fn with_site(opened: [Size], index: Size) -> [Size] {
  if opened.has(index) { opened } else { opened + [index] }
}

pub spec fn opened_by(jobs: [Exchange]) -> [Size] {
  last = jobs.last() else return []
  opened_after(opened_by(jobs[..jobs.size - 1]), last)
}

pub spec fn gives_docks(jobs: [Exchange], index: Size) -> Bool {
  any job in jobs { giver_in(job) == index }
}

pub spec fn takes_docks(jobs: [Exchange], index: Size) -> Bool {
  any job in jobs { taker_in(job) == index }
}

pub spec fn allows_sites(terms: Terms, count: Int) -> Bool {
  most = terms.most_sites else return true
  count <= most
}

// The terms allow this exchange, when these sites are open already.
pub spec fn terms_allow(exchange: Exchange, terms: Terms, opened: [Size]) -> Bool {
  is_made_of_modules(exchange, terms.module_size)
    and allows_sites(terms, opened_after(opened, exchange).size)
}

// Its giver has more docks than it started with, or its taker has fewer.
pub spec fn reverses(exchange: Exchange, layout: [Stock], stations: [Station]) -> Bool {
  (giver_in(exchange) is some(giver) and docks_gained(layout, stations, giver) > 0)
    or (taker_in(exchange) is some(taker) and docks_gained(layout, stations, taker) < 0)
}

pub spec fn docks_gained(layout: [Stock], stations: [Station], index: Size) -> Int {
  if index >= layout.size or index >= stations.size { return 0 }
  layout[index].docks - stations[index].docks
}

// Only these stations have a different number of docks than they started with.
pub spec fn has_changed_only_at(layout: [Stock], stations: [Station], opened: [Size]) -> Bool {
  opaque

  layout.size == stations.size
    and every index, stock in layout { stock.docks == stations[index].docks or opened.has(index) }
}

pub spec fn has_same_totals(a: [Stock], b: [Stock]) -> Bool {
  a.sum(stock => stock.docks) == b.sum(stock => stock.docks)
    and a.sum(stock => stock.bikes) == b.sum(stock => stock.bikes)
}

pub spec fn is_within_limits(layout: [Stock], stations: [Station]) -> Bool {
  opaque

  layout.size == stations.size and every index, stock in layout {
    stations[index].min_docks <= stock.docks <= stations[index].max_docks
      and 0 <= stock.bikes <= stock.docks
  }
}

pub spec fn site_allows(stations: [Station], index: Size, docks: u32, bikes: u32) -> Bool {
  index < stations.size
    and stations[index].min_docks <= docks <= stations[index].max_docks
    and bikes <= docks
}

// The station has these numbers now, or could after one exchange.
pub spec fn is_within_one_change(stock: Stock, docks: u32, bikes: u32, module_size: Int) -> Bool {
  more_docks = docks - stock.docks
  more_bikes = bikes - stock.bikes
  (more_docks == 0 and -1 <= more_bikes <= 1)
    or (more_docks == module_size and 0 <= more_bikes <= module_size)
    or (more_docks == -module_size and -module_size <= more_bikes <= 0)
}

// The station at this index is the first that breaks its limits, and it has this flaw.
pub spec fn is_first_flaw(stations: [Station], first: Size, flaw: Flaw) -> Bool {
  first < stations.size and has_flaw(stations[first], flaw) and every index in 0..=first {
    site_allows(stations, index, stations[index].docks, stations[index].bikes) == (index < first)
  }
}

spec fn has_flaw(station: Station, flaw: Flaw) -> Bool {
  match flaw {
    :too_few_docks => station.docks < station.min_docks
    :too_many_docks => station.docks > station.max_docks
    :too_many_bikes => station.bikes > station.docks
  }
}

pub spec fn bad_term_in(terms: Terms) -> BadTerm? {
  if terms.module_size < 1 or terms.module_size > 12 { return :module_size }
  if terms.least_saving.units < 4 { :least_saving } else { none }
}

pub spec fn has_same_limits(a: [Station], b: [Station]) -> Bool { limits_of(a) == limits_of(b) }

spec fn limits_of(stations: [Station]) -> [(u32, u32)] {
  opaque

  claim result.size == stations.size
  claim every index, station in stations { result[index] == (station.min_docks, station.max_docks) }

  stations.map(station => (station.min_docks, station.max_docks))
}

// Neither number is negative or a NaN, and together they're at most a billion.
pub spec fn is_usable(estimate: Estimate) -> Bool {
  estimate.failed_rentals >= 0.0
    and estimate.failed_returns >= 0.0
    and estimate.failed_rentals + estimate.failed_returns <= 1e9
}

// What an answer counts as, or none if it isn't usable.
pub spec fn millionths_in(estimate: Estimate) -> Int? {
  opaque

  claim (result is not none) == is_usable(estimate)
  claim if result is some(millionths) { 0 <= millionths <= 1_000_000_000_000_000 }

  if not is_usable(estimate) { return none }
  ((estimate.failed_rentals + estimate.failed_returns) * 1e6).round_half_even().to_int()
}

// A station's failures, in millionths. The claims hold whatever a table has for the questions that
// were never asked, so none of them rests on the 0 that fills a gap.
pub spec fn failures_at(model: Model, index: Int, docks: Int, bikes: Int) -> Int {
  // A proof's numbers have no limits, but a Question holds a Size and two u32s.
  if not (0 <= index <= Size.largest() and 0 <= bikes <= docks <= u32.max_value()) { return 0 }
  model.get((index, u32(docks), u32(bikes)))?.units else 0
}

// The whole city's failures, in millionths.
pub spec fn failures_in(model: Model, layout: [Stock]) -> Int {
  last = layout.last() else return 0
  failures_in(model, layout[..layout.size - 1])
    + failures_at(model, layout.size - 1, last.docks, last.bikes)
}

pub spec fn saved_by(model: Model, stations: [Station], steps: [Step]) -> Int {
  failures_in(model, layout_of(stations)) - failures_in(model, after_jobs(stations, jobs_of(steps)))
}

// Each step lowers the model's failures, by just the amounts that are listed beside it.
pub spec fn saves_as_listed(
  model: Model,
  stations: [Station],
  terms: Terms,
  steps: [Step],
) -> Bool {
  every at, step in steps {
    helps(step.saving.units, terms)
      and saved_by(model, stations, steps[..at + 1]) == step.total_saving.units
      and saved_by(model, stations, steps[..at]) == step.total_saving.units - step.saving.units
  }
}

pub spec fn helps(millionths: Int, terms: Terms) -> Bool { millionths >= terms.least_saving.units }

// A rival that saves these millionths should have been listed in place of what was chosen, which is
// none where the list ends. A bike that helps beats any dock. Otherwise the larger saving wins.
pub spec fn beats(
  rival: Exchange,
  millionths: Int,
  chosen: Offer?,
  stations: [Station],
  terms: Terms,
  may_move_a_module: Bool,
) -> Bool {
  is_bike = rival is :bike(_, _)
  if not helps(millionths, terms) or not (is_bike or may_move_a_module) { return false }
  offer = chosen else return true
  if is_bike != (offer.exchange is :bike(_, _)) { return is_bike }
  if millionths != offer.saving.units { return millionths > offer.saving.units }
  wins_tie(rival, offer.exchange, stations)
}

// A tie goes to fewer stops, then to fewer bikes, then to the giver that had most docks to spare at
// the start, and then to the taker that had most room.
pub spec fn wins_tie(a: Exchange, b: Exchange, stations: [Station]) -> Bool {
  if has_three_stops(a) != has_three_stops(b) { return has_three_stops(b) }
  if bikes_in(a) != bikes_in(b) { return bikes_in(a) < bikes_in(b) }
  if givers_spare(a, stations) != givers_spare(b, stations) {
    return givers_spare(a, stations) > givers_spare(b, stations)
  }

  takers_room(a, stations) > takers_room(b, stations)
}

pub spec fn givers_spare(exchange: Exchange, stations: [Station]) -> Int {
  index = giver_in(exchange) else return 0
  giver = stations.get(index) else return 0
  giver.docks - giver.min_docks
}

pub spec fn takers_room(exchange: Exchange, stations: [Station]) -> Int {
  index = taker_in(exchange) else return 0
  taker = stations.get(index) else return 0
  taker.max_docks - taker.docks
}

spec fn has_three_stops(exchange: Exchange) -> Bool {
  exchange is :dock_then_bike(_, _, _) | :bike_then_dock(_, _, _)
}

pub spec fn saving_of(model: Model, layout: [Stock], exchange: Exchange) -> Int {
  failures_in(model, layout) - failures_in(model, after_exchange(layout, exchange))
}

// Of all the exchanges that the terms allow, that reverse no earlier one and that would leave the
// stations within their limits, none beats this choice.
pub spec fn is_best_choice(
  model: Model,
  stations: [Station],
  layout: [Stock],
  opened: [Size],
  chosen: Offer?,
  terms: Terms,
  may_move_a_module: Bool,
) -> Bool {
  opaque

  every rival: Exchange {
    if terms_allow(rival, terms, opened)
        and not reverses(rival, layout, stations)
        and is_within_limits(after_exchange(layout, rival), stations) {
      not beats(rival, saving_of(model, layout, rival), chosen, stations, terms, may_move_a_module)
    }
  }
}

// The same, once these steps are done and have used their part of the budget and of the sites.
pub spec fn is_best_after(
  model: Model,
  stations: [Station],
  dock_budget: u32,
  terms: Terms,
  done: [Step],
  chosen: Offer?,
) -> Bool {
  is_best_choice(
    model,
    stations,
    after_jobs(stations, jobs_of(done)),
    opened_by(jobs_of(done)),
    chosen,
    terms,
    docks_moved_by(done) + terms.module_size <= dock_budget,
  )
}

pub spec fn has_best_steps(
  model: Model,
  stations: [Station],
  dock_budget: u32,
  terms: Terms,
  steps: [Step],
) -> Bool {
  every at, step in steps {
    chosen = Offer { exchange: step.exchange, saving: step.saving }
    is_best_after(model, stations, dock_budget, terms, steps[..at], chosen)
  }
}

pub spec fn docks_moved_by(steps: [Step]) -> Int { steps.sum(step => docks_in(step.exchange)) }

// Item n is the running total at the last point in the list where at most n docks have moved.
pub spec fn is_curve_of(curve: [Failures], steps: [Step]) -> Bool {
  curve.size == docks_moved_by(steps) + 1 and every done in 0..=steps.size {
    moved = docks_moved_by(steps[..done])
    more = if done == steps.size { 1 } else { docks_in(steps[done].exchange) }
    every docks in moved..moved + more {
      curve.get(docks) == (steps[..done].last()?.total_saving else 0)
    }
  }
}

pub spec fn jobs_of(steps: [Step]) -> [Exchange] { steps.map(step => step.exchange) }

// What a crew does, one job at a time, as it works down a sheet.
pub spec fn jobs_on(sheet: [Line]) -> [Exchange] {
  last = sheet.last() else return []
  jobs_on(sheet[..sheet.size - 1]) + repeats_of(last.exchange, last.times)
}

pub spec fn repeats_of(job: Exchange, times: Int) -> [Exchange] {
  if times <= 0 { [] } else { repeats_of(job, times - 1) + [job] }
}

// It names different stations, of a city with this many.
pub spec fn is_among(job: Exchange, count: Int) -> Bool {
  match job {
    :bike(a, b) | :empty_dock(a, b) | :occupied_dock(a, b) | :module(a, b, _, _) =>
      a != b and max(a, b) < count
    :dock_then_bike(a, b, c) | :bike_then_dock(a, b, c) =>
      a != b and a != c and b != c and max(a, max(b, c)) < count
  }
}

pub spec fn after_jobs(stations: [Station], jobs: [Exchange]) -> [Stock] {
  claim result.is_empty() or has_same_totals(result, layout_of(stations))

  last = jobs.last() else return layout_of(stations)
  after_exchange(after_jobs(stations, jobs[..jobs.size - 1]), last)
}

// A crew can do these jobs in turn. Every station is within its limits at the start, after each
// job, and between the two trips of an exchange among three stations.
pub spec fn is_safe_order(stations: [Station], jobs: [Exchange]) -> Bool {
  claim if result { is_within_limits(layout_of(stations), stations) }
  claim if result { is_within_limits(after_jobs(stations, jobs), stations) }
  claim if result {
    every job in jobs { is_among(job, stations.size) }
  }

  last = jobs.last() else return is_within_limits(layout_of(stations), stations)
  earlier = jobs[..jobs.size - 1]
  is_safe_order(stations, earlier)
    and is_among(last, stations.size)
    and is_within_limits(after_first_trip(after_jobs(stations, earlier), last), stations)
    and is_within_limits(after_jobs(stations, jobs), stations)
}

// The order is safe, and no module carries more bikes than it has docks.
pub spec fn is_doable(stations: [Station], jobs: [Exchange]) -> Bool {
  is_safe_order(stations, jobs) and every job in jobs {
    if job is :module(_, _, docks, bikes) { bikes <= docks }
  }
}

// It has one line for each different job, in the order of their first turns, with all its turns.
pub spec fn is_tally_of(sheet: [Line], jobs: [Exchange]) -> Bool {
  sheet.map(line => line.exchange) == first_turns(jobs)
    and every line in sheet { line.times == jobs.count_of(line.exchange) }
}

pub spec fn first_turns(jobs: [Exchange]) -> [Exchange] {
  last = jobs.last() else return []
  earlier = jobs[..jobs.size - 1]
  if earlier.has(last) { first_turns(earlier) } else { first_turns(earlier) + [last] }
}
