// Which job is chosen when several save the same, whatever the order of the stations.

import /docks { Plan }
import /src/demand { Failures, Need }
import /src/exchange { Exchange }
import /src/terms { Terms }
import ./support/small_cities { Site, jobs, lines, opened, plan_for, site, twos }

// Plans the sites in every order, and returns the position that each was given too.
fn plan_in_each_order<n>(sites: [Site; n], dock_budget: u32, terms: Terms) -> (Plan, [Size; n]) {
  var given = sites, positions = [Size(0); n], free = List.filled_by(n, position => Size(position))
  for at, site in sites {
    positions[at] = free.remove(each(0..free.size))
    given[positions[at]] = site
  }

  (plan_for(given, dock_budget, terms), positions)
}

const two_sites = Terms { most_sites: 2 }
const short_of_docks = site(10, 0, (10, 30), Need { empty_docks: 30 })

test "a tie goes to the giver that had most to spare" {
  sites = [site(11, 0, (10, 11)), site(30, 0, (10, 30)), short_of_docks]
  (planned, [_, b, c]) = plan_in_each_order(sites, 20, two_sites)
  expect lines(planned) == [(20, :empty_dock(b, c))]
  expect planned.failures_before == 20 and planned.failures_after == 0
}

test "a tie between jobs with the same giver goes to the taker that had most room" {
  sites = [site(30, 0, (10, 30)), site(10, 0, (10, 11), Need { empty_docks: 30 }), short_of_docks]
  (planned, [a, _, c]) = plan_in_each_order(sites, 20, two_sites)
  expect lines(planned) == [(20, :empty_dock(a, c))]
  expect planned.failures_before - planned.failures_after == 20
}

test "a larger saving comes before more room" {
  cramped = site(10, 0, (10, 11), Need { empty_docks: 30, weight: 2.0 })
  sites = [site(30, 0, (10, 30)), cramped, short_of_docks]
  (planned, [a, b, _]) = plan_in_each_order(sites, 20, two_sites)
  expect jobs(planned) == [(:empty_dock(a, b), 2)]
}

test "a tie goes by what was spare at the start, even with no limit on sites" {
  sites = [site(13, 0, (10, 13)), site(14, 0, (10, 14)), short_of_docks]
  (planned, [a, b, c]) = plan_in_each_order(sites, 5, Terms {})
  saving: Failures = 1
  expect jobs(planned) == [b, b, b, b, a].map(giver => (Exchange.empty_dock(giver, c), saving))
}

test "fewer bikes come before more docks to spare" {
  sites = [
    site(12, 0, (10, 12)),
    site(30, 29, (10, 30)),
    site(10, 0, (10, 30), Need { empty_docks: 11 }),
  ]
  (planned, [a, _, c]) = plan_in_each_order(sites, 2, twos)
  expect jobs(planned) == [(:module(a, c, 2, 0), 1)]
}

test "a tie among three stations goes to the giver that had most to spare" {
  sites = [
    site(5, 0, (4, 5)),
    site(8, 0, (4, 8)),
    site(2, 2, (2, 2)),
    site(2, 2, (2, 4), Need { bikes: 4 }),
  ]
  (planned, [_, b, c, d]) = plan_in_each_order(sites, 2, Terms {})
  expect jobs(planned) == [(:dock_then_bike(b, c, d), 1), (:dock_then_bike(b, c, d), 1)]
  expect opened(planned) == [(b, 8, 6), (d, 2, 4)]
}
