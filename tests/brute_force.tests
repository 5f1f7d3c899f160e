// Checks plans for small cities against searches that try everything, and share no code with the
// planner.

import random
import /docks { plan }
import /src/demand { Demand, Estimate }
import /src/exchange { Exchange }
import /src/station { Station }

const most_docks = 5
const cities_per_seed = 10

// The searches count failures in millionths of a rider.
const one_rider = 1_000_000
const least_saving = 4

fn random_stations(edit rng: random.Rng, count: Int) -> List<Station> {
  List.filled_by(count, _ => {
    [min_docks, docks, max_docks] =
      List.filled_by(3, _ => u32(rng.below(most_docks + 1))).sorted() else panic("three were drawn")
    Station { docks, bikes: u32(rng.below(docks + 1)), min_docks, max_docks }
  })
}

// A model with no shape at all, whose answers are listed by station, docks and bikes.
type Arbitrary { failures: List<List<List<Int>>> }

fn Arbitrary.new(edit rng: random.Rng, count: Int) -> Arbitrary {
  spread = 2 + rng.below(30)  // A small spread makes for many ties.

  // The finest answers put savings on both sides of the least one.
  unit = [1, 2, 333_333, one_rider][rng.below(4)]
  Arbitrary {
    failures: List.filled_by(count, _ => {
      List.filled_by(
        most_docks + 1,
        docks => List.filled_by(docks + 1, _ => unit * rng.below(spread)),
      )
    }),
  }
}

Arbitrary is Demand {
  fn estimate(self, index: Size, docks: u32, bikes: u32) -> Estimate {
    riders = F64(@failures[index][docks][bikes]) / F64(one_rider)
    Estimate { failed_rentals: riders * 0.3, failed_returns: riders * 0.7 }
  }
}

// A model that plays one day's riders through each station.
type Rider = rents | returns
type Replay { days: List<List<Rider>> }

fn Replay.new(edit rng: random.Rng, count: Int) -> Replay {
  var days = List.filled(count, List<Rider>())
  for edit day in days {
    for _ in 0..4 {
      day.grow_by(rng.below(5), if rng.below(2) == 0 { :rents } else { :returns })
    }
  }

  Replay { days }
}

Replay is Demand {
  fn estimate(self, index: Size, docks: u32, bikes: u32) -> Estimate {
    var parked = bikes, estimate = Estimate { failed_rentals: 0.0, failed_returns: 0.0 }
    for rider in @days[index] {
      match rider {
        :rents if parked == 0 => estimate.failed_rentals += 1.0
        :rents => parked -= 1
        :returns if parked == docks => estimate.failed_returns += 1.0
        :returns => parked += 1
      }
    }

    estimate
  }
}

// A model that averages the same few days for every question, and weights the failed returns.
type Season { days: List<Replay>, return_weight: F64 }

Season is Demand {
  fn estimate(self, index: Size, docks: u32, bikes: u32) -> Estimate {
    var mean = Estimate { failed_rentals: 0.0, failed_returns: 0.0 }
    for day in @days {
      estimate = day.estimate(index, docks, bikes)
      mean.failed_rentals += estimate.failed_rentals / F64(@days.size)
      mean.failed_returns += estimate.failed_returns * @return_weight / F64(@days.size)
    }

    mean
  }
}

fn failures_at(index: Size, docks: Int, bikes: Int) -> Int {
  estimate = Demand.estimate(index, u32(docks), u32(bikes))
  riders = estimate.failed_rentals + estimate.failed_returns
  (riders * F64(one_rider)).round().to_int() else panic("these models are small")
}

fn failures(stations: [Station]) -> Int {
  var total = 0
  for index, station in stations { total += failures_at(index, station.docks, station.bikes) }
  total
}

fn move_bike(take stations: List<Station>, from: Size, to: Size) -> List<Station>? {
  if stations[from].bikes == 0 or stations[to].bikes == stations[to].docks { return none }
  stations[from].bikes -= 1
  stations[to].bikes += 1
  stations
}

fn move_dock(take stations: List<Station>, from: Size, to: Size, bikes: u32) -> List<Station>? {
  giver = stations[from]
  if giver.docks == giver.min_docks or stations[to].docks == stations[to].max_docks { return none }
  if giver.bikes < bikes or giver.bikes - bikes == giver.docks { return none }
  stations[from].docks -= 1
  stations[from].bikes -= bikes
  stations[to].docks += 1
  stations[to].bikes += bikes
  stations
}

// Does a job as a crew would, one trip at a time. Returns none if any trip would break a limit.
fn carry_out(stations: [Station], exchange: Exchange) -> List<Station>? {
  match exchange {
    :bike(from, to) => move_bike(stations, from, to)
    :empty_dock(from, to) => move_dock(stations, from, to, bikes: 0)
    :occupied_dock(from, to) => move_dock(stations, from, to, bikes: 1)
    :dock_then_bike(dock_from, bike_from, to) =>
      move_bike(try move_dock(stations, dock_from, to, bikes: 0), bike_from, to)
    :bike_then_dock(from, bike_to, dock_to) =>
      move_dock(try move_bike(stations, from, bike_to), from, dock_to, bikes: 0)
    :module(_, _, _, _) => panic("these plans have modules of one")
  }
}

// The most that any one exchange would save, or 0 if none helps.
data BestSavings { by_bike: Int = 0, by_dock: Int = 0, by_dock_in_two_stops: Int = 0 }

fn best_savings(stations: [Station]) -> BestSavings {
  var best = BestSavings {}
  for a in 0..stations.size {
    for b in 0..stations.size {
      if a == b { continue }
      var dock_jobs: List<Exchange> = [:empty_dock(a, b), :occupied_dock(a, b)]
      for job in dock_jobs {
        best.by_dock_in_two_stops = max(best.by_dock_in_two_stops, saving(stations, job))
      }

      for c in 0..stations.size {
        if c != a and c != b {
          dock_jobs += [:dock_then_bike(a, b, c), :bike_then_dock(a, b, c)]
        }
      }

      best.by_bike = max(best.by_bike, saving(stations, :bike(a, b)))
      for job in dock_jobs { best.by_dock = max(best.by_dock, saving(stations, job)) }
    }
  }

  best
}

fn saving(stations: [Station], exchange: Exchange) -> Int {
  after = carry_out(stations, exchange) else return 0
  failures(stations) - failures(after)
}

fn check_every_step(stations: [Station], budget: u32) {
  planned = plan(stations, budget)
  var now = copy stations, docks_moved = 0
  for step in planned.steps {
    best = best_savings(now)
    saved = saving(now, step.exchange)
    expect saved >= least_saving and step.saving.units == saved
    if step.exchange is :bike(_, _) {
      expect saved == best.by_bike
    } else {
      expect saved == best.by_dock and best.by_bike < least_saving
      has_two_stops = step.exchange is :empty_dock(_, _) | :occupied_dock(_, _)
      expect has_two_stops == (saved == best.by_dock_in_two_stops)
      docks_moved += 1
    }

    now = carry_out(now, step.exchange) else panic("it saved something, so it can be done")
    expect step.total_saving.units == failures(stations) - failures(now)
  }

  left = best_savings(now)
  expect left.by_bike < least_saving
  expect docks_moved == budget or (docks_moved < budget and left.by_dock < least_saving)
  expect planned.stations == now and planned.saving_by_docks_moved.size == docks_moved + 1
  expect planned.failures_before.units == failures(stations)
  expect planned.failures_after.units == failures(now)
}

test "for any model, each step is the best on offer, until none helps" (seed: u32) {
  var rng = random.new(seed)
  for _ in 0..cities_per_seed {
    stations = random_stations(edit rng, 2 + rng.below(6))
    with Demand = Arbitrary.new(edit rng, stations.size) {
      check_every_step(stations, u32(rng.below(6)))
    }
  }
}

test "a smaller budget gives the start of the same list, and the saving that was shown for it" (
  seed: u32,
) {
  var rng = random.new(seed)
  stations = random_stations(edit rng, 12)
  with Demand = Arbitrary.new(edit rng, stations.size) {
    whole = plan(stations, 99)
    for budget, shown in whole.saving_by_docks_moved {
      part = plan(stations, u32(budget))
      expect part.steps == whole.steps[..part.steps.size]
      expect part.failures_before - part.failures_after == shown
    }
  }
}

// The questions that it takes to price every exchange from this layout.
fn questions_about(stations: [Station]) -> Set<(Int, Int, Int)> {
  var questions = Set<(Int, Int, Int)>()
  for index, station in stations {
    for (more_docks, more_bikes) in [(0, 0), (0, 1), (0, -1), (1, 0), (-1, 0), (1, 1), (-1, -1)] {
      docks = station.docks + more_docks
      bikes = station.bikes + more_bikes
      if station.min_docks <= docks <= station.max_docks and 0 <= bikes <= docks {
        questions.add((index, docks, bikes))
      }
    }
  }

  questions
}

test "the model is asked just what each new layout needs, once and in turn" (seed: u32) {
  var rng = random.new(seed)
  var now = random_stations(edit rng, 12)
  with Demand = Arbitrary.new(edit rng, now.size) {
    steps = plan(now, 99).steps
    asked = Demand.estimate.calls.map(
      call => (Int(call.args.station), Int(call.args.docks), Int(call.args.bikes))
    )

    var needed = questions_about(now)
    for step in steps {
      expect Set.of(asked.first_items(needed.size)) == needed
      now = carry_out(now, step.exchange) else panic("a listed exchange can be done")
      needed.add_all(questions_about(now))
    }

    expect Set.of(asked) == needed and asked.size == needed.size
  }
}

// The fewest failures of any way to share these docks and bikes among the stations from `index` on,
// taking at most `budget` docks away from them.
fn fewest_failures(stations: [Station], index: Size, docks: Int, bikes: Int, budget: Int) -> Int? {
  if docks < 0 or bikes < 0 or budget < 0 { return none }
  station = stations.get(index) else return if docks == 0 and bikes == 0 { 0 } else { none }

  var totals = List<Int>()
  for its_docks in Int(station.min_docks)..=Int(station.max_docks) {
    taken = max(station.docks - its_docks, 0)
    for its_bikes in 0..=its_docks {
      rest = fewest_failures(
        stations,
        index + 1,
        docks - its_docks,
        bikes - its_bikes,
        budget - taken,
      ) else continue
      totals.push(failures_at(index, its_docks, its_bikes) + rest)
    }
  }

  totals.min()
}

test "for a model that replays riders, no layout within the budget beats the plan" (seed: u32) {
  var rng = random.new(seed)
  for _ in 0..cities_per_seed {
    stations = random_stations(edit rng, 2 + rng.below(4))
    all_docks = stations.sum(station => Int(station.docks))
    all_bikes = stations.sum(station => Int(station.bikes))
    budget = u32(rng.below(5))
    with Demand = Replay.new(edit rng, stations.size) {
      check_every_step(stations, budget)
      expect fewest_failures(stations, 0, all_docks, all_bikes, budget)
        == failures(plan(stations, budget).stations)
    }
  }
}

test "nor does one for a model that averages and weights the same days each time" (seed: u32) {
  var rng = random.new(seed)
  stations = random_stations(edit rng, 2 + rng.below(4))
  all_docks = stations.sum(station => Int(station.docks))
  all_bikes = stations.sum(station => Int(station.bikes))
  budget = u32(rng.below(5))

  // Quarters of a rider need no rounding.
  days = List.filled_by(4, _ => Replay.new(edit rng, stations.size))
  with Demand = Season { days, return_weight: F64(rng.below(4)) } {
    expect fewest_failures(stations, 0, all_docks, all_bikes, budget)
      == failures(plan(stations, budget).stations)
  }
}
