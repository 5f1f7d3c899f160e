import ./src/demand { Demand, Estimate, Need, SquaredShortages }
import ./src/station { fixed, roomy }

// A quiet station with bikes to spare, and a small one that needs five.
const two_stations = [roomy(6, 6), roomy(2, 1)]

with Demand = SquaredShortages { needs: [Need {}, Need { bikes: 5 }] }

test "a plan fills the empty dock, and then moves docks until the budget is spent" {
  expect plan(two_stations, 2) == Plan {
    steps: [
      Step { exchange: :bike(0, 1), saving: 7, total_saving: 7 },
      Step { exchange: :occupied_dock(0, 1), saving: 5, total_saving: 12 },
      Step { exchange: :occupied_dock(0, 1), saving: 3, total_saving: 15 },
    ],
    saving_by_docks_moved: [7, 12, 15],
    opened_sites: [
      OpenedSite { station: 0, docks_before: 6, docks_after: 4 },
      OpenedSite { station: 1, docks_before: 2, docks_after: 4 },
    ],
    starting_stations: two_stations,
    stations: [roomy(4, 3), roomy(4, 4)],
    failures_before: 16,
    failures_after: 1,
  }
}

test "bikes still move when no dock may" {
  expect plan(two_stations, 0).stations == [roomy(6, 5), roomy(2, 2)]
}

test "budget that wouldn't help is left unspent" {
  expect plan(two_stations, u32.max_value()).stations == [roomy(3, 2), roomy(5, 5)]
}

test "either site's limit stops docks that would still help" {
  stations = each(
    [Station { ..two_stations[0], min_docks: 5 }, two_stations[1]],
    [two_stations[0], Station { ..two_stations[1], max_docks: 3 }],
  )
  expect plan(stations, 9).stations.map(station => station.docks) == [5, 3]
}

test "there's nothing to exchange with fewer than two stations" {
  stations = two_stations[..each(0, 1)]
  expect plan(stations, 9) == Plan {
    steps: [],
    saving_by_docks_moved: [0],
    opened_sites: [],
    starting_stations: stations,
    stations,
    failures_before: 0,
    failures_after: 0,
  }
}

test "a station outside its limits is refused before the model is asked" {
  expect plan([roomy(6, 6), roomy(2, 3)], 9) fails BadStation { station: 1, flaw: :too_many_bikes }
  expect Demand.estimate never called
}

// Every station turns away the same number, less so many for each of its bikes.
type Linear { with_no_bikes: F64, per_bike: F64 }

Linear is Demand {
  fn estimate(self, _index: Size, _docks: u32, bikes: u32) -> Estimate {
    Estimate { failed_rentals: @with_no_bikes - @per_bike * F64(bikes), failed_returns: 0.0 }
  }
}

test "rounding doesn't make a useless move look useful"
    with Demand = Linear { with_no_bikes: 9.0, per_bike: 1.0 / 3.0 } {
  expect plan([roomy(9, u32(each(0..6))), roomy(9, u32(each(0..6)))], 9).steps.is_empty()
}

// Station 1 gains from every bike, and its estimate goes negative at the fourth.
type Overshooting {}

Overshooting is Demand {
  fn estimate(self, index: Size, _docks: u32, bikes: u32) -> Estimate {
    Estimate {
      failed_rentals: if index == 1 { 3.0 - F64(bikes) } else { 0.0 },
      failed_returns: 0.0,
    }
  }
}

test "a bad answer partway through fails the whole plan" with Demand = Overshooting {} {
  expect plan(two_stations, 0).steps.size == 1
  expect plan(two_stations, 1) fails BadEstimate { station: 1, docks: 4, bikes: 4, .. }
}

test "a total that can't be counted is refused"
    with Demand = Linear { with_no_bikes: 1e9, per_bike: 0.0 } {
  expect plan(List.filled(9223, fixed(0, 0)), 0).failures_before == 9_223_000_000_000
  expect plan(List.filled(9224, fixed(0, 0)), 0) fails TooManyFailures {}
}

test "the largest total is counted, and a millionth more isn't"
    with Demand = Linear { with_no_bikes: 1e9, per_bike: 0.0 } {
  stations = List.filled(9224, fixed(0, 0))
  Demand.estimate.answer_next(Estimate { failed_rentals: 372_036_854.775807, failed_returns: 0.0 })
  expect plan(stations, 0).failures_before.units == Int.max_value()
  Demand.estimate.answer_next(Estimate { failed_rentals: 372_036_854.775808, failed_returns: 0.0 })
  expect plan(stations, 0) fails TooManyFailures {}
}

// A station turns away the most that it may with just one bike, and otherwise nobody.
type Spike {}

Spike is Demand {
  fn estimate(self, _index: Size, _docks: u32, bikes: u32) -> Estimate {
    Estimate { failed_rentals: if bikes == 1 { 1e9 } else { 0.0 }, failed_returns: 0.0 }
  }
}

test "the largest savings add up without overflowing" with Demand = Spike {} {
  planned = plan(List.filled(9222, fixed(2, 1)), 0)
  expect planned.saving_by_docks_moved == [9_222_000_000_000] and planned.failures_after == 0
}

test "a least saving under four millionths is refused before anything else" {
  terms = Terms { least_saving: Failures.units(each(3, 0, -4, Int.min_value())) }
  expect plan_with_terms(
    each(two_stations, [roomy(6, 6), roomy(2, 3)]),
    9,
    terms,
  ) fails BadTerm.least_saving
  expect Demand.estimate never called
}

test "the list ends at the first exchange that saves too little" {
  (millionths, count) = each((5_000_000, 2), (5_000_001, 1), (7_000_000, 1), (7_000_001, 0))
  expect plan_with_terms(two_stations, 2, Terms { least_saving: Failures.units(millionths) }).steps
    == plan(two_stations, 2).steps[..count]
}

test "nothing meets the largest least saving" {
  terms = Terms { least_saving: Failures.units(Int.max_value()) }
  expect plan_with_terms(two_stations, 2, terms).steps.is_empty()
}
