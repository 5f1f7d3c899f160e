// Which sites a plan opens, and how a limit on them changes it.

import random
import /docks { plan_with_terms }
import /src/demand { Demand, Need }
import /src/terms { Terms }
import ./support/models { Arbitrary }
import ./support/random_cities { docks_for, random_stations, random_terms }
import ./support/small_cities {
  bikes_apart, jobs, one_taker, opened, plan_for, site, small_gain, threes, two_takers,
}

test "each site is listed once, in order of opening" {
  planned = plan_for(two_takers, 9, threes)
  expect jobs(planned)
    == [(:module(0, 1, 3, 0), 9), (:module(0, 2, 3, 0), 6), (:module(0, 1, 3, 0), 3)]
  expect planned.failures_before == 18 and planned.failures_after == 0
  expect opened(planned) == [(0, 12, 3), (1, 3, 9), (2, 3, 6)]
}

test "the giver is listed before the taker" {
  expect opened(plan_for(one_taker.reversed(), 3, threes)) == [(1, 10, 7), (0, 4, 7)]
}

test "a station that only gives bikes isn't opened" {
  planned = plan_for(bikes_apart, 2, Terms { most_sites: 2 })
  expect jobs(planned) == [(:dock_then_bike(0, 1, 2), 1), (:dock_then_bike(0, 1, 2), 1)]
  expect opened(planned) == [(0, 4, 2), (2, 2, 4)]
}

test "a limit on sites that's just met changes nothing" {
  expect plan_for(two_takers, 9, Terms { ..threes, most_sites: 3 })
    == plan_for(two_takers, 9, threes)
}

test "the list goes on past a job that would open too many sites" {
  planned = plan_for(two_takers, 9, Terms { ..threes, most_sites: 2 })
  expect jobs(planned) == [(:module(0, 1, 3, 0), 9), (:module(0, 1, 3, 0), 3)]
  expect planned.saving_by_docks_moved == [0, 0, 0, 9, 9, 9, 12] and planned.failures_after == 6
}

test "no dock moves with fewer than two sites" {
  planned = plan_for(two_takers, 9, Terms { ..threes, most_sites: u32(each(0, 1)) })
  expect planned.steps.is_empty() and planned.opened_sites.is_empty()
  expect planned.saving_by_docks_moved == [0]
}

test "bikes still move when no site may be opened" {
  planned = plan_for(small_gain, 3, Terms { ..threes, most_sites: 0 })
  expect jobs(planned) == [(:bike(0, 1), 0.5)] and planned.opened_sites.is_empty()
}

// After the first job, four closed stations would each gain more than the open one.
const many_takers = [site(30, 0, (0, 30)), site(0, 0, (0, 9), Need { empty_docks: 4, weight: 3.0 })]
  + List.filled(4, site(0, 0, (0, 9), Need { empty_docks: 3, weight: 2.0 }))

test "an open site is found behind better ones that can't be opened" {
  expect jobs(plan_for(many_takers, 30, Terms { ..threes, most_sites: 2 }))
    == [(:module(0, 1, 3, 0), 9), (:module(0, 1, 3, 0), 3)]
  expect jobs(plan_for(many_takers, 30, Terms { ..threes, most_sites: 3 }))
    == [(:module(0, 1, 3, 0), 9), (:module(0, 2, 3, 0), 6), (:module(0, 1, 3, 0), 3)]
}

test "a limit on sites that the plan keeps anyway changes nothing, even in a tie" (seed: u32) {
  var rng = random.new(seed)
  terms = Terms { ..random_terms(edit rng), most_sites: none }
  stations = random_stations(edit rng, 20, docks_for(terms))
  with Demand = Arbitrary.new(edit rng, stations.size, docks_for(terms)) {
    unlimited = plan_with_terms(stations, 99, terms)
    most_sites = u32(unlimited.opened_sites.size)
    expect plan_with_terms(stations, 99, Terms { ..terms, most_sites }) == unlimited
  }
}
