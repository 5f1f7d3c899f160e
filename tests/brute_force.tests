// Checks plans and sheets for small cities against searches that try everything, and share no code
// with the planner.

import random
import /docks { BadPlan, OpenedSite, Plan, Step, plan, plan_with_terms }
import /src/demand { Demand, Estimate, Failures, Need, Shortages, SquaredShortages }
import /src/exchange { Exchange }
import /src/sheet { Line }
import /src/station { Station }
import /src/terms { Terms }

const few_docks = 5
const cities_per_seed = 10

// The searches count failures in millionths of a rider.
const one_rider = 1_000_000

// These are spelled out, so that a change to the library's defaults is noticed.
const default_terms = Terms { module_size: 1, most_sites: none, least_saving: 0.000004 }

fn random_stations(edit rng: random.Rng, count: Int, most_docks: Int = few_docks) -> List<Station> {
  List.filled_by(count, _ => {
    [min_docks, docks, max_docks] =
      List.filled_by(3, _ => u32(rng.below(most_docks + 1))).sorted() else panic("three were drawn")
    Station { docks, bikes: u32(rng.below(docks + 1)), min_docks, max_docks }
  })
}

// Stations that may all grow to `most_docks`, and a need for each.
fn random_city(edit rng: random.Rng, count: Int, most_docks: Int) -> (List<Station>, List<Need>) {
  stations = random_stations(edit rng, count, most_docks)
    .map(station => Station { ..station, max_docks: u32(most_docks) })
  needs =
    stations.map(_ => Need { bikes: rng.below(most_docks), empty_docks: rng.below(most_docks) })
  (stations, needs)
}

// A model with no shape at all, whose answers are listed by station, docks and bikes.
type Arbitrary { failures: List<List<List<Int>>> }

fn Arbitrary.new(edit rng: random.Rng, count: Int, most_docks: Int = few_docks) -> Arbitrary {
  spread = 2 + rng.below(30)  // A small spread makes for many ties.

  // The finest answers put savings on both sides of the least one.
  unit = [1, 2, 333_333, one_rider][rng.below(4)]
  Arbitrary {
    failures: List.filled_by(count, _ => {
      List.filled_by(
        most_docks + 1,
        docks => List.filled_by(docks + 1, _ => unit * rng.below(spread)),
      )
    }),
  }
}

Arbitrary is Demand {
  fn estimate(self, index: Size, docks: u32, bikes: u32) -> Estimate {
    riders = F64(@failures[index][docks][bikes]) / F64(one_rider)
    Estimate { failed_rentals: riders * 0.3, failed_returns: riders * 0.7 }
  }
}

// A model that plays one day's riders through each station.
type Rider = rents | returns
type Replay { days: List<List<Rider>> }

fn Replay.new(edit rng: random.Rng, count: Int) -> Replay {
  var days = List.filled(count, List<Rider>())
  for edit day in days {
    for _ in 0..4 {
      day.grow_by(rng.below(5), if rng.below(2) == 0 { :rents } else { :returns })
    }
  }

  Replay { days }
}

Replay is Demand {
  fn estimate(self, index: Size, docks: u32, bikes: u32) -> Estimate {
    var parked = bikes, estimate = Estimate { failed_rentals: 0.0, failed_returns: 0.0 }
    for rider in @days[index] {
      match rider {
        :rents if parked == 0 => estimate.failed_rentals += 1.0
        :rents => parked -= 1
        :returns if parked == docks => estimate.failed_returns += 1.0
        :returns => parked += 1
      }
    }

    estimate
  }
}

// A model that averages the same few days for every question, and weights the failed returns.
type Season { days: List<Replay>, return_weight: F64 }

Season is Demand {
  fn estimate(self, index: Size, docks: u32, bikes: u32) -> Estimate {
    var mean = Estimate { failed_rentals: 0.0, failed_returns: 0.0 }
    for day in @days {
      estimate = day.estimate(index, docks, bikes)
      mean.failed_rentals += estimate.failed_rentals / F64(@days.size)
      mean.failed_returns += estimate.failed_returns * @return_weight / F64(@days.size)
    }

    mean
  }
}

fn failures_at(index: Size, docks: Int, bikes: Int) -> Int {
  estimate = Demand.estimate(index, u32(docks), u32(bikes))
  riders = estimate.failed_rentals + estimate.failed_returns
  (riders * F64(one_rider)).round().to_int() else panic("these models are small")
}

fn failures(stations: [Station]) -> Int {
  var total = 0
  for index, station in stations { total += failures_at(index, station.docks, station.bikes) }
  total
}

fn move_bike(take stations: List<Station>, from: Size, to: Size) -> List<Station>? {
  if stations[from].bikes == 0 or stations[to].bikes == stations[to].docks { return none }
  stations[from].bikes -= 1
  stations[to].bikes += 1
  stations
}

fn move_docks(
  take stations: List<Station>,
  from: Size,
  to: Size,
  docks: u32,
  bikes: u32,
) -> List<Station>? {
  (giver, taker) = (stations[from], stations[to])
  if bikes > docks { return none }
  if giver.docks < giver.min_docks + docks or taker.docks + docks > taker.max_docks { return none }
  if giver.bikes < bikes or giver.bikes - bikes > giver.docks - docks { return none }
  stations[from].docks -= docks
  stations[from].bikes -= bikes
  stations[to].docks += docks
  stations[to].bikes += bikes
  stations
}

// Does a job as a crew would, one trip at a time. Returns none if any trip would break a limit.
fn carry_out(stations: [Station], exchange: Exchange) -> List<Station>? {
  match exchange {
    :bike(from, to) => move_bike(stations, from, to)
    :empty_dock(from, to) => move_docks(stations, from, to, docks: 1, bikes: 0)
    :occupied_dock(from, to) => move_docks(stations, from, to, docks: 1, bikes: 1)
    :dock_then_bike(dock_from, bike_from, to) =>
      move_bike(try move_docks(stations, dock_from, to, docks: 1, bikes: 0), bike_from, to)
    :bike_then_dock(from, bike_to, dock_to) =>
      move_docks(try move_bike(stations, from, bike_to), from, dock_to, docks: 1, bikes: 0)
    :module(from, to, docks, bikes) => move_docks(stations, from, to, docks, bikes)
  }
}

data Job { exchange: Exchange, stops: Int, docks: u32, bikes: u32 }

// Every job that modules of this size allow, whether or not the stations could take it.
fn all_jobs(count: Size, module_size: u32) -> List<Job> {
  var jobs = List<Job>()
  for a in 0..count {
    for b in 0..count {
      if a == b { continue }
      jobs.push(Job { exchange: :bike(a, b), stops: 2, docks: 0, bikes: 1 })
      if module_size > 1 {
        for bikes in 0..=module_size {
          exchange = Exchange.module(a, b, module_size, bikes)
          jobs.push(Job { exchange, stops: 2, docks: module_size, bikes })
        }

        continue
      }

      jobs.push(Job { exchange: :empty_dock(a, b), stops: 2, docks: 1, bikes: 0 })
      jobs.push(Job { exchange: :occupied_dock(a, b), stops: 2, docks: 1, bikes: 1 })
      for c in 0..count {
        if c == a or c == b { continue }
        jobs.push(Job { exchange: :dock_then_bike(a, b, c), stops: 3, docks: 1, bikes: 1 })
        jobs.push(Job { exchange: :bike_then_dock(a, b, c), stops: 3, docks: 1, bikes: 1 })
      }
    }
  }

  jobs
}

// How far a crew has come.
data Works {
  start: List<Station>,
  stations: List<Station>,
  // The sign is -1 at a site that gave docks, and 1 at one that took them.
  opened: Map<Size, Int>,
  docks_left: u32,
}

// Returns none if the job isn't on offer.
fn Works.after(self, job: Job, terms: Terms) -> Works? {
  if job.docks > @docks_left { return none }
  stations = try carry_out(@stations, job.exchange)
  var opened = copy @opened
  for sign in [-1, 1] {
    for index, station in stations {
      if (Int(station.docks) - @stations[index].docks).sign() != sign { continue }
      if opened.get_or_insert(index, sign) != sign { return none }
    }
  }

  if terms.most_sites is some(most) and opened.size > most { return none }
  Works { start: @start, stations, opened, docks_left: @docks_left - job.docks }
}

// The job with the greatest merit should be chosen. It's none unless it's on offer and helps.
fn Works.merit(self, job: Job, terms: Terms) -> (Bool, Int, Int, Int, Int, Int)? {
  after = try @after(job, terms)
  saved = failures(@stations) - failures(after.stations)
  if saved < terms.least_saving.units { return none }

  var spare = 0, room = 0
  for index, start in @start {
    gained = Int(after.stations[index].docks) - @stations[index].docks
    if gained < 0 { spare = start.docks - start.min_docks }
    if gained > 0 { room = start.max_docks - start.docks }
  }

  (job.docks == 0, saved, -job.stops, -Int(job.bikes), spare, room)
}

fn check_every_step(stations: [Station], budget: u32, terms: Terms, planned: Plan) {
  jobs = all_jobs(stations.size, terms.module_size)
  var now = Works { start: stations, stations, opened: Map(), docks_left: budget }
  for step in planned.steps {
    job = jobs.first_where(job => job.exchange == step.exchange) else panic("the terms rule it out")
    merit = now.merit(job, terms) else panic("it isn't on offer, or it doesn't help")
    expect merit == jobs.filter_map(rival => now.merit(rival, terms)).max()
    expect step.saving.units == merit.1
    expect (step.exchange.docks_moved(), step.exchange.bikes_moved()) == (job.docks, job.bikes)

    now = now.after(job, terms) else panic("it has a merit, so it can be done")
    expect step.total_saving.units == failures(stations) - failures(now.stations)
  }

  expect jobs.all(job => now.merit(job, terms) is none)
  expect planned.stations == now.stations
  expect planned.saving_by_docks_moved.size == budget - now.docks_left + 1
  expect planned.failures_before.units == failures(stations)
  expect planned.failures_after.units == failures(now.stations)
  expect planned.opened_sites == now.opened.keys().map(index => OpenedSite {
    station: index,
    docks_before: stations[index].docks,
    docks_after: now.stations[index].docks,
  })
}

// Half of them have modules of one, and most of the others have small ones.
fn random_terms(edit rng: random.Rng) -> Terms {
  Terms {
    module_size: u32(if rng.below(2) == 0 { 1 } else { 2 + rng.below([2, 11][rng.below(2)]) }),
    most_sites: if rng.below(4) == 0 { none } else { u32(rng.below(8)) },
    least_saving: Failures.units([4, 5, 333_333, 2 * one_rider][rng.below(4)]),
  }
}

// Enough for a station to take a few modules.
fn docks_for(terms: Terms) -> Int { 4 * terms.module_size + 1 }

test "for any model, each step is the best on offer, until none helps" (seed: u32) {
  var rng = random.new(seed)
  for _ in 0..cities_per_seed {
    stations = random_stations(edit rng, 2 + rng.below(6))
    with Demand = Arbitrary.new(edit rng, stations.size) {
      budget = u32(rng.below(6))
      check_every_step(stations, budget, default_terms, plan(stations, budget))
    }
  }
}

test "that holds on any terms" (seed: u32) {
  var rng = random.new(seed)
  for _ in 0..3 {
    terms = random_terms(edit rng)
    stations = random_stations(edit rng, 2 + rng.below(8), docks_for(terms))
    budget = u32(rng.below(10 * terms.module_size))
    with Demand = Arbitrary.new(edit rng, stations.size, docks_for(terms)) {
      check_every_step(stations, budget, terms, plan_with_terms(stations, budget, terms))
    }
  }
}

// A shapeless model seldom leads to a second job at a site. With lasting shortages, the best job on
// offer is often at open sites that rank behind several closed ones.
test "it holds when a roomy city runs out of sites" (seed: u32) {
  var rng = random.new(seed)
  terms = Terms { module_size: u32(1 + rng.below(3)), most_sites: u32(2 + rng.below(4)) }
  (drawn, needs) = random_city(edit rng, 9, docks_for(terms))
  stations = drawn.map(station => Station { ..station, min_docks: 0 })
  with Demand = SquaredShortages { needs } {
    check_every_step(stations, 99, terms, plan_with_terms(stations, 99, terms))
  }
}

test "it holds when most jobs tie" (seed: u32) {
  var rng = random.new(seed)
  terms = Terms { ..random_terms(edit rng), least_saving: 1 }
  most_docks = docks_for(terms)

  // Stations that are full or empty make for exchanges among three.
  stations = random_stations(edit rng, 3 + rng.below(7), most_docks)
    .map(station => Station { ..station, bikes: station.docks * u32(rng.below(2)) })
  kinds = [Need {}, Need { bikes: most_docks }, Need { empty_docks: most_docks }]
  with Demand = Shortages { needs: stations.map(_ => kinds[rng.below(3)]) } {
    check_every_step(stations, 99, terms, plan_with_terms(stations, 99, terms))
  }
}

test "a smaller budget gives the start of the same list, and the saving that was shown for it" (
  seed: u32,
) {
  var rng = random.new(seed)
  terms = each(default_terms, random_terms(edit rng))
  stations = random_stations(edit rng, 12, docks_for(terms))
  with Demand = Arbitrary.new(edit rng, stations.size, docks_for(terms)) {
    whole = plan_with_terms(stations, 99, terms)
    for budget, shown in whole.saving_by_docks_moved {
      part = plan_with_terms(stations, u32(budget), terms)
      expect part.steps == whole.steps[..part.steps.size]
      expect part.failures_before - part.failures_after == shown
    }
  }
}

test "a limit on sites that the plan keeps anyway changes nothing, even in a tie" (seed: u32) {
  var rng = random.new(seed)
  terms = Terms { ..random_terms(edit rng), most_sites: none }
  stations = random_stations(edit rng, 20, docks_for(terms))
  with Demand = Arbitrary.new(edit rng, stations.size, docks_for(terms)) {
    unlimited = plan_with_terms(stations, 99, terms)
    most_sites = u32(unlimited.opened_sites.size)
    expect plan_with_terms(stations, 99, Terms { ..terms, most_sites }) == unlimited
  }
}

// The questions that it takes to price every exchange from this layout.
fn questions_about(stations: [Station], module_size: Int) -> Set<(Int, Int, Int)> {
  var changes: List<(Int, Int)> = [(0, 0), (0, 1), (0, -1)]
  for load in 0..=module_size { changes += [(module_size, load), (-module_size, -load)] }

  var questions = Set<(Int, Int, Int)>()
  for index, station in stations {
    for (more_docks, more_bikes) in changes {
      docks = station.docks + more_docks
      bikes = station.bikes + more_bikes
      if station.min_docks <= docks <= station.max_docks and 0 <= bikes <= docks {
        questions.add((index, docks, bikes))
      }
    }
  }

  questions
}

test "the model is asked just what each new layout needs, once and in turn" (seed: u32) {
  var rng = random.new(seed)
  terms = each(default_terms, random_terms(edit rng))
  var now = random_stations(edit rng, 12, docks_for(terms))
  with Demand = Arbitrary.new(edit rng, now.size, docks_for(terms)) {
    steps = plan_with_terms(now, 99, terms).steps
    asked = Demand.estimate.calls.map(
      call => (Int(call.args.station), Int(call.args.docks), Int(call.args.bikes))
    )

    var needed = questions_about(now, terms.module_size)
    for step in steps {
      expect Set.of(asked.first_items(needed.size)) == needed
      now = carry_out(now, step.exchange) else panic("a listed exchange can be done")
      needed.add_all(questions_about(now, terms.module_size))
    }

    expect Set.of(asked) == needed and asked.size == needed.size
  }
}

// The fewest failures of any way to share these docks and bikes among the stations from `index` on,
// taking at most `budget` docks away from them.
fn fewest_failures(stations: [Station], index: Size, docks: Int, bikes: Int, budget: Int) -> Int? {
  if docks < 0 or bikes < 0 or budget < 0 { return none }
  station = stations.get(index) else return if docks == 0 and bikes == 0 { 0 } else { none }

  var totals = List<Int>()
  for its_docks in Int(station.min_docks)..=Int(station.max_docks) {
    taken = max(station.docks - its_docks, 0)
    for its_bikes in 0..=its_docks {
      rest = fewest_failures(
        stations,
        index + 1,
        docks - its_docks,
        bikes - its_bikes,
        budget - taken,
      ) else continue
      totals.push(failures_at(index, its_docks, its_bikes) + rest)
    }
  }

  totals.min()
}

test "for a model that replays riders, no layout within the budget beats the plan" (seed: u32) {
  var rng = random.new(seed)
  for _ in 0..cities_per_seed {
    stations = random_stations(edit rng, 2 + rng.below(4))
    all_docks = stations.sum(station => Int(station.docks))
    all_bikes = stations.sum(station => Int(station.bikes))
    budget = u32(rng.below(5))
    with Demand = Replay.new(edit rng, stations.size) {
      check_every_step(stations, budget, default_terms, plan(stations, budget))
      expect fewest_failures(stations, 0, all_docks, all_bikes, budget)
        == failures(plan(stations, budget).stations)
    }
  }
}

test "nor does one for a model that averages and weights the same days each time" (seed: u32) {
  var rng = random.new(seed)
  stations = random_stations(edit rng, 2 + rng.below(4))
  all_docks = stations.sum(station => Int(station.docks))
  all_bikes = stations.sum(station => Int(station.bikes))
  budget = u32(rng.below(5))

  // Quarters of a rider need no rounding.
  days = List.filled_by(4, _ => Replay.new(edit rng, stations.size))
  with Demand = Season { days, return_weight: F64(rng.below(4)) } {
    expect fewest_failures(stations, 0, all_docks, all_bikes, budget)
      == failures(plan(stations, budget).stations)
  }
}

// Works down a sheet one trip at a time. Returns none if any trip would break a limit.
fn work_down(take stations: List<Station>, sheet: [Line]) -> List<Station>? {
  for line in sheet {
    for _ in 0..line.times { stations = try carry_out(stations, line.exchange) }
  }

  stations
}

fn check_sheet(stations: [Station], planned: Plan, finished: [Station]) {
  sheet = planned.sheet()
  expect work_down(stations, sheet) == finished

  jobs = planned.steps.map(step => step.exchange)
  tally = Set.of(jobs).map(exchange => Line { exchange, times: jobs.count(job => job == exchange) })
  if work_down(stations, tally) is not none { expect sheet == tally }

  // Each job's first line keeps its place, and its lines add up.
  expect sheet.all(line => line.times > 0)
  expect tally == Set.of(sheet.map(line => line.exchange)).map(exchange => Line {
    exchange,
    times: sheet.filter(line => line.exchange == exchange).sum(line => line.times),
  })

  // No further line could have been saved by moving it up.
  for later, line in sheet {
    for earlier in 0..later {
      if sheet[earlier].exchange != line.exchange { continue }
      var shorter = copy sheet
      shorter[earlier].times += shorter.remove(later).times
      expect work_down(stations, shorter) is none
    }
  }
}

test "a crew can work down any plan's sheet, and it's only split where it must be" (seed: u32) {
  var rng = random.new(seed)
  terms = random_terms(edit rng)
  (stations, needs) = random_city(edit rng, 2 + rng.below(4), docks_for(terms))
  with Demand = SquaredShortages { needs } {
    planned = plan_with_terms(stations, 99, terms)
    check_sheet(stations, planned, planned.stations)
  }

  with Demand = Arbitrary.new(edit rng, stations.size, docks_for(terms)) {
    planned = plan_with_terms(stations, 99, terms)
    check_sheet(stations, planned, planned.stations)
  }
}

// A planner's jobs seldom depend on each other. A few jobs that are repeated at random often do.
test "that holds for any jobs that can be done in turn" (seed: u32) {
  var rng = random.new(seed)
  for _ in 0..cities_per_seed {
    stations = random_stations(edit rng, 2 + rng.below(3), 8)
    choices = all_jobs(stations.size, u32(1 + rng.below(2)))
    few = List.filled_by(2 + rng.below(12), _ => choices[rng.below(choices.size)].exchange)
    var now = copy stations, steps = List<Step>()
    for _ in 0..rng.below(60) {
      exchange = few[rng.below(few.size)]
      now = carry_out(now, exchange) else continue
      steps.push(Step { exchange, saving: 0, total_saving: 0 })
    }

    planned = Plan {
      steps,
      saving_by_docks_moved: [],
      opened_sites: [],
      starting_stations: stations,
      stations: now,
      failures_before: 0,
      failures_after: 0,
    }

    check_sheet(stations, planned, now)
  }
}

// Cuts the list short, or strikes out, moves, repeats or replaces one of its steps.
fn edit_at_random(edit rng: random.Rng, edit steps: List<Step>, choices: [Job]) {
  if steps.is_empty() { return }
  (at, other) = (rng.below(steps.size), rng.below(steps.size))
  match rng.below(6) {
    0 => steps.truncate(at)
    1 => _ = steps.remove(at)
    2 => steps.swap(at, other)
    3 => steps.insert(other, steps[at])
    4 if steps[at].exchange is :module(from, to, docks, _) and docks < 12 =>
      steps[at].exchange = :module(from, to, docks, docks + u32(rng.below(2)))
    else => steps[at].exchange = choices[rng.below(choices.size)].exchange
  }
}

test "an edited plan gets such a sheet if its steps can be done, and otherwise none" (seed: u32) {
  var rng = random.new(seed)
  terms = random_terms(edit rng)
  (stations, needs) = random_city(edit rng, 2 + rng.below(4), docks_for(terms))
  planned = with Demand = SquaredShortages { needs } { plan_with_terms(stations, 99, terms) }
  choices = all_jobs(stations.size, terms.module_size)
  for _ in 0..10 {
    var edited = copy planned
    for _ in 0..=rng.below(2) { edit_at_random(edit rng, edit edited.steps, choices) }

    in_order = edited.steps.map(step => Line { exchange: step.exchange, times: 1 })
    match work_down(stations, in_order) {
      some(finished) => check_sheet(stations, edited, finished)
      none => expect edited.sheet() fails BadPlan {}
    }
  }
}
