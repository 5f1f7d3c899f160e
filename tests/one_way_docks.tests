// No station both gives and takes docks.

import /docks { plan_with_terms }
import /src/demand { Demand, Estimate, Need }
import /src/terms { Terms }
import ./support/small_cities {
  jobs, lines, one_way, opened, plan_for, questions_for, site, stations_of, threes, twos,
}

// Station 1 gains from having two bikes, and most of all if it has just two docks.
type Detour {}

Detour is Demand {
  fn estimate(self, index: Size, docks: u32, bikes: u32) -> Estimate {
    var failed_rentals = 2.0
    if index == 1 and bikes == 2 {
      failed_rentals = if docks == 2 { 0.0 } else { 1.0 }
    }

    Estimate { failed_rentals, failed_returns: 0.0 }
  }
}

test "a module stays, even where the station would be better off without it" {
  // Station 1 can only get two bikes by way of a module.
  stations = stations_of([site(2, 2, (0, 2)), site(2, 0, (2, 4))])
  with Demand = Detour {} {
    planned = plan_with_terms(stations, 9, Terms { ..twos, most_sites: 2 })
    expect jobs(planned) == [(:module(0, 1, 2, 2), 1)]
    expect opened(planned) == [(0, 2, 0), (1, 2, 4)]
  }
}

const small_steps = [
  site(9, 9, (6, 9), Need { empty_docks: 6, weight: 0.1 }),
  site(9, 0, (9, 12), Need { bikes: 6, weight: 0.1 }),
]

test "a module that's been installed doesn't come back" {
  planned = plan_for(small_steps, 12, Terms { ..threes, least_saving: 0.25 })
  expect jobs(planned) == [(:module(0, 1, 3, 3), 0.3)]
  expect opened(planned) == [(0, 9, 6), (1, 9, 12)]
}

test "on the default least saving, bikes do the work of a module that would come back" {
  planned = plan_for(small_steps, 12, threes)
  expect lines(planned) == [(6, :bike(0, 1))]
  expect planned.saving_by_docks_moved == [1.2] and planned.opened_sites.is_empty()
}

const stopover = [
  site(4, 3, (2, 8), Need { bikes: 4, weight: 2.0 }),
  site(1, 0, (0, 5), Need { bikes: 3, empty_docks: 3, weight: 3.0 }),
  site(1, 0, (1, 3), Need { empty_docks: 4, weight: 4.0 }),
]

test "a module that's been installed doesn't go on to a third station" {
  planned = plan_for(stopover, 4, twos)
  expect jobs(planned) == [(:module(0, 1, 2, 1), 4)]
  expect planned.failures_before == 29 and planned.failures_after == 25
  expect opened(planned) == [(0, 4, 2), (1, 1, 3)]
}

test "the model is asked about a module that can't come back" {
  expect jobs(plan_for(one_way, 2, twos)) == [(:module(0, 1, 2, 0), 2)]
  asked = questions_for(one_way, 2, twos)
  expect asked.size == 12 and asked.last() == (0, 4, 4)
}
