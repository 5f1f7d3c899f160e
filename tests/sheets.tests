// How a plan's jobs are gathered into the lines of the crew's sheet.

import random
import /docks { Plan, Step, plan_with_terms }
import /src/demand { Demand, Need, SquaredShortages }
import /src/terms { Terms }
import ./support/crew { all_jobs, carry_out }
import ./support/models { Arbitrary }
import ./support/random_cities {
  cities_per_seed, docks_for, random_city, random_stations, random_terms,
}
import ./support/sheet_check { check_sheet }
import ./support/small_cities {
  bikes_apart, bikes_only, lines, model_of, one_taker, plan_for, site, stations_of, threes,
  two_takers,
}

test "alike jobs share a line of the sheet" {
  expect lines(plan_for(bikes_only, 0, Terms {})) == [(3, :bike(0, 1)), (1, :bike(0, 2))]
}

test "alike jobs share a line even with another job between them" {
  expect lines(plan_for(two_takers, 9, threes))
    == [(2, :module(0, 1, 3, 0)), (1, :module(0, 2, 3, 0))]
}

test "a plan with no jobs has an empty sheet" {
  expect lines(plan_for(two_takers, 9, Terms { ..threes, most_sites: 1 })).is_empty()
  expect lines(plan_for([], 9, threes)).is_empty()
}

test "modules with different loads aren't alike" {
  expect lines(plan_for(one_taker, 7, threes))
    == [(1, :module(0, 1, 3, 0)), (1, :module(0, 1, 3, 2))]
}

test "an exchange among three stations stays one job" {
  expect lines(plan_for(bikes_apart, 2, Terms {})) == [(2, :dock_then_bike(0, 1, 2))]
}

test "the model is asked nothing for the sheet" with Demand = model_of(two_takers) {
  planned = plan_with_terms(stations_of(two_takers), 9, threes)
  asked = Demand.estimate.calls.size
  expect lines(planned).size == 2 and Demand.estimate.calls.size == asked
}

const one_dock = [site(6, 3, (6, 6)), site(1, 0, (1, 4), Need { bikes: 4 }), site(3, 1, (0, 3))]

test "bikes wait for the module that makes room for them" {
  expect lines(plan_for(one_dock, 3, threes))
    == [(1, :bike(0, 1)), (1, :module(2, 1, 3, 1)), (2, :bike(0, 1))]
}

test "a crew can work down any plan's sheet, and it's only split where it must be" (seed: u32) {
  var rng = random.new(seed)
  terms = random_terms(edit rng)
  (stations, needs) = random_city(edit rng, 2 + rng.below(4), docks_for(terms))
  with Demand = SquaredShortages { needs } {
    planned = plan_with_terms(stations, 99, terms)
    check_sheet(stations, planned, planned.stations)
  }

  with Demand = Arbitrary.new(edit rng, stations.size, docks_for(terms)) {
    planned = plan_with_terms(stations, 99, terms)
    check_sheet(stations, planned, planned.stations)
  }
}

// A planner's jobs seldom depend on each other. A few jobs that are repeated at random often do.
test "random jobs that can be done get a safe sheet that's only split where it must be" (
  seed: u32,
) {
  var rng = random.new(seed)
  for _ in 0..cities_per_seed {
    stations = random_stations(edit rng, 2 + rng.below(3), 8)
    choices = all_jobs(stations.size, u32(1 + rng.below(2)))
    few = List.filled_by(2 + rng.below(12), _ => choices[rng.below(choices.size)].exchange)
    var now = copy stations, steps = List<Step>()
    for _ in 0..rng.below(60) {
      exchange = few[rng.below(few.size)]
      now = carry_out(now, exchange) else continue
      steps.push(Step { exchange, saving: 0, total_saving: 0 })
    }

    planned = Plan {
      steps,
      saving_by_docks_moved: [],
      opened_sites: [],
      starting_stations: stations,
      stations: now,
      failures_before: 0,
      failures_after: 0,
    }

    check_sheet(stations, planned, now)
  }
}
