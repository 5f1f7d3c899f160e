// For a model that replays riders, `plan` finds the best layout. The search here tries every
// layout, and shares no code with the planner.

import random
import /docks { plan }
import /src/demand { Demand }
import /src/station { Station }
import ./support/models { Replay, Season, failures, failures_at }
import ./support/random_cities { cities_per_seed, default_terms, random_stations }
import ./support/step_check { check_every_step }

// The fewest failures of any way to share these docks and bikes among the stations from `index` on,
// taking at most `budget` docks away from them.
fn fewest_failures(stations: [Station], index: Size, docks: Int, bikes: Int, budget: Int) -> Int? {
  if docks < 0 or bikes < 0 or budget < 0 { return none }
  station = stations.get(index) else return if docks == 0 and bikes == 0 { 0 } else { none }

  var totals = List<Int>()
  for its_docks in Int(station.min_docks)..=Int(station.max_docks) {
    taken = max(station.docks - its_docks, 0)
    for its_bikes in 0..=its_docks {
      rest = fewest_failures(
        stations,
        index + 1,
        docks - its_docks,
        bikes - its_bikes,
        budget - taken,
      ) else continue
      totals.push(failures_at(index, its_docks, its_bikes) + rest)
    }
  }

  totals.min()
}

test "for a model that replays riders, no layout within the budget beats the plan" (seed: u32) {
  var rng = random.new(seed)
  for _ in 0..cities_per_seed {
    stations = random_stations(edit rng, 2 + rng.below(4))
    all_docks = stations.sum(station => Int(station.docks))
    all_bikes = stations.sum(station => Int(station.bikes))
    budget = u32(rng.below(5))
    with Demand = Replay.new(edit rng, stations.size) {
      check_every_step(stations, budget, default_terms, plan(stations, budget))
      expect fewest_failures(stations, 0, all_docks, all_bikes, budget)
        == failures(plan(stations, budget).stations)
    }
  }
}

test "for a model that averages and weights the same days, no layout beats the plan" (seed: u32) {
  var rng = random.new(seed)
  stations = random_stations(edit rng, 2 + rng.below(4))
  all_docks = stations.sum(station => Int(station.docks))
  all_bikes = stations.sum(station => Int(station.bikes))
  budget = u32(rng.below(5))

  // Quarters of a rider need no rounding.
  days = List.filled_by(4, _ => Replay.new(edit rng, stations.size))
  with Demand = Season { days, return_weight: F64(rng.below(4)) } {
    expect fewest_failures(stations, 0, all_docks, all_bikes, budget)
      == failures(plan(stations, budget).stations)
  }
}
