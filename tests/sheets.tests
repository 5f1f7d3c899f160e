// The crew's sheet, for a plan that's as it was returned.

import /docks { plan_with_terms }
import /src/demand { Demand, Need }
import /src/terms { Terms }
import ./support/small_cities {
  bikes_apart, bikes_only, lines, model_of, one_taker, plan_for, site, stations_of, threes,
  two_takers,
}

test "alike jobs share a line of the sheet" {
  expect lines(plan_for(bikes_only, 0, Terms {})) == [(3, :bike(0, 1)), (1, :bike(0, 2))]
}

test "alike jobs share a line even with another job between them" {
  expect lines(plan_for(two_takers, 9, threes))
    == [(2, :module(0, 1, 3, 0)), (1, :module(0, 2, 3, 0))]
}

test "a plan with no jobs has an empty sheet" {
  expect lines(plan_for(two_takers, 9, Terms { ..threes, most_sites: 1 })).is_empty()
  expect lines(plan_for([], 9, threes)).is_empty()
}

test "modules with different loads aren't alike" {
  expect lines(plan_for(one_taker, 7, threes))
    == [(1, :module(0, 1, 3, 0)), (1, :module(0, 1, 3, 2))]
}

test "an exchange among three stations stays one job" {
  expect lines(plan_for(bikes_apart, 2, Terms {})) == [(2, :dock_then_bike(0, 1, 2))]
}

test "the model is asked nothing for the sheet" with Demand = model_of(two_takers) {
  planned = plan_with_terms(stations_of(two_takers), 9, threes)
  asked = Demand.estimate.calls.size
  expect lines(planned).size == 2 and Demand.estimate.calls.size == asked
}

const one_dock = [site(6, 3, (6, 6)), site(1, 0, (1, 4), Need { bikes: 4 }), site(3, 1, (0, 3))]

test "bikes wait for the module that makes room for them" {
  expect lines(plan_for(one_dock, 3, threes))
    == [(1, :bike(0, 1)), (1, :module(2, 1, 3, 1)), (2, :bike(0, 1))]
}
