// Plans and sheets on a city's own terms, for cities small enough to work out by hand.

import /docks { BadPlan, Plan, Step, plan_with_terms }
import /src/demand { Demand, Estimate, Failures, Need, Question, Shortages }
import /src/exchange { Exchange }
import /src/station { Station }
import /src/terms { BadTerm, Terms }

data Site { station: Station, need: Need }

fn site(docks: u32, bikes: u32, limits: (u32, u32), need: Need = Need {}) -> Site {
  Site { station: Station { docks, bikes, min_docks: limits.0, max_docks: limits.1 }, need }
}

fn stations_of(sites: [Site]) -> List<Station> { sites.map(site => site.station) }

fn model_of(sites: [Site]) -> Shortages { Shortages { needs: sites.map(site => site.need) } }

fn plan_for(sites: [Site], dock_budget: u32, terms: Terms) -> Plan {
  with Demand = model_of(sites) { plan_with_terms(stations_of(sites), dock_budget, terms) }
}

// What the model is asked for that plan, in order.
fn questions_for(sites: [Site], dock_budget: u32, terms: Terms) -> List<Question> {
  with Demand = model_of(sites) {
    earlier = Demand.estimate.calls.size
    _ = plan_with_terms(stations_of(sites), dock_budget, terms)
    Demand.estimate.calls[earlier..].map(
      call => (call.args.station, call.args.docks, call.args.bikes)
    )
  }
}

fn jobs(planned: Plan) -> List<(Exchange, Failures)> {
  planned.steps.map(step => (step.exchange, step.saving))
}

fn opened(planned: Plan) -> List<(Size, u32, u32)> {
  planned.opened_sites.map(site => (site.station, site.docks_before, site.docks_after))
}

const twos = Terms { module_size: 2 }
const threes = Terms { module_size: 3 }

const one_taker = [site(10, 5, (4, 10)), site(4, 2, (4, 10), Need { bikes: 4, empty_docks: 5 })]

test "a module carries the fewest bikes that save most" {
  planned = plan_for(one_taker, 7, threes)
  expect jobs(planned) == [(:module(0, 1, 3, 0), 3), (:module(0, 1, 3, 2), 2)]
  expect planned.saving_by_docks_moved == [0, 0, 0, 3, 3, 3, 5]
  expect opened(planned) == [(0, 10, 4), (1, 4, 10)]
}

test "a remainder too small for a module goes unused" {
  planned = plan_for(one_taker, 5, threes)
  expect jobs(planned) == [(:module(0, 1, 3, 0), 3)]
  expect planned.saving_by_docks_moved == [0, 0, 0, 3]
}

const two_takers = [
  site(12, 0, (3, 12)),
  site(3, 0, (3, 12), Need { empty_docks: 7, weight: 3.0 }),
  site(3, 0, (3, 12), Need { empty_docks: 6, weight: 2.0 }),
]

test "each site is listed once, in order of opening" {
  planned = plan_for(two_takers, 9, threes)
  expect jobs(planned)
    == [(:module(0, 1, 3, 0), 9), (:module(0, 2, 3, 0), 6), (:module(0, 1, 3, 0), 3)]
  expect planned.failures_before == 18 and planned.failures_after == 0
  expect opened(planned) == [(0, 12, 3), (1, 3, 9), (2, 3, 6)]
}

test "a limit on sites that's just met changes nothing" {
  expect plan_for(two_takers, 9, Terms { ..threes, most_sites: 3 })
    == plan_for(two_takers, 9, threes)
}

test "the list goes on past a job that would open too many sites" {
  planned = plan_for(two_takers, 9, Terms { ..threes, most_sites: 2 })
  expect jobs(planned) == [(:module(0, 1, 3, 0), 9), (:module(0, 1, 3, 0), 3)]
  expect planned.saving_by_docks_moved == [0, 0, 0, 9, 9, 9, 12] and planned.failures_after == 6
}

test "no dock moves with fewer than two sites" {
  planned = plan_for(two_takers, 9, Terms { ..threes, most_sites: u32(each(0, 1)) })
  expect planned.steps.is_empty() and planned.opened_sites.is_empty()
  expect planned.saving_by_docks_moved == [0]
}

// After the first job, four closed stations would each gain more than the open one.
const many_takers = [site(30, 0, (0, 30)), site(0, 0, (0, 9), Need { empty_docks: 4, weight: 3.0 })]
  + List.filled(4, site(0, 0, (0, 9), Need { empty_docks: 3, weight: 2.0 }))

test "an open site is found behind better ones that can't be opened" {
  expect jobs(plan_for(many_takers, 30, Terms { ..threes, most_sites: 2 }))
    == [(:module(0, 1, 3, 0), 9), (:module(0, 1, 3, 0), 3)]
  expect jobs(plan_for(many_takers, 30, Terms { ..threes, most_sites: 3 }))
    == [(:module(0, 1, 3, 0), 9), (:module(0, 2, 3, 0), 6), (:module(0, 1, 3, 0), 3)]
}

test "the giver is listed before the taker" {
  expect opened(plan_for(one_taker.reversed(), 3, threes)) == [(1, 10, 7), (0, 4, 7)]
}

const bikes_apart = [site(4, 0, (2, 4)), site(2, 2, (2, 2)), site(2, 2, (2, 4), Need { bikes: 4 })]

test "a station that only gives bikes isn't opened" {
  planned = plan_for(bikes_apart, 2, Terms { most_sites: 2 })
  expect jobs(planned) == [(:dock_then_bike(0, 1, 2), 1), (:dock_then_bike(0, 1, 2), 1)]
  expect opened(planned) == [(0, 4, 2), (2, 2, 4)]
}

test "larger modules never go among three stations" {
  expect plan_for(bikes_apart, 2, Terms { ..twos, most_sites: 2 }).steps.is_empty()
}

test "a module stays, even where the station would be better off without it" {
  // Station 1 can only get two bikes by way of a module.
  stations = stations_of([site(2, 2, (0, 2)), site(2, 0, (2, 4))])
  with Demand = Detour {} {
    planned = plan_with_terms(stations, 9, Terms { ..twos, most_sites: 2 })
    expect jobs(planned) == [(:module(0, 1, 2, 2), 1)]
    expect opened(planned) == [(0, 2, 0), (1, 2, 4)]
  }
}

type Detour {}

Detour is Demand {
  fn estimate(self, index: Size, docks: u32, bikes: u32) -> Estimate {
    var failed_rentals = 2.0
    if index == 1 and bikes == 2 {
      failed_rentals = if docks == 2 { 0.0 } else { 1.0 }
    }

    Estimate { failed_rentals, failed_returns: 0.0 }
  }
}

const small_gain = [
  site(6, 1, (3, 6)),
  site(3, 0, (3, 3), Need { bikes: 1, weight: 0.5 }),
  site(3, 0, (3, 6), Need { empty_docks: 6 }),
]

test "a bike that saves just the least saving comes before a module" {
  planned = plan_for(small_gain, 3, Terms { ..threes, least_saving: 0.5 })
  expect jobs(planned) == [(:bike(0, 1), 0.5), (:module(0, 2, 3, 0), 3)]
  expect planned.saving_by_docks_moved == [0.5, 0.5, 0.5, 3.5]
}

test "bikes still move when no site may be opened" {
  planned = plan_for(small_gain, 3, Terms { ..threes, most_sites: 0 })
  expect jobs(planned) == [(:bike(0, 1), 0.5)] and planned.opened_sites.is_empty()
}

test "a bike that saves a millionth less is passed over" {
  planned = plan_for(small_gain, 3, Terms { ..threes, least_saving: 0.500001 })
  expect jobs(planned) == [(:module(0, 2, 3, 0), 3)]
  expect planned.saving_by_docks_moved == [0, 0, 0, 3]
}

const room_for_two = [site(10, 0, (4, 10)), site(4, 0, (4, 6), Need { empty_docks: 9 })]

test "a module that doesn't fit isn't offered or asked about" {
  expect plan_for(room_for_two, 6, threes).steps.is_empty()
  expect questions_for(room_for_two, 6, threes).all(((index, docks, _)) => index != 1 or docks == 4)
}

test "a smaller module does fit" {
  planned = plan_for(room_for_two, 6, twos)
  expect jobs(planned) == [(:module(0, 1, 2, 0), 2)]
  expect planned.saving_by_docks_moved == [0, 0, 2]
}

test "a bad term is named before a bad station, and the model is asked nothing"
    with Demand = model_of(one_taker) {
  stations = stations_of(each(one_taker[..], [one_taker[0], site(3, 0, (4, 10))]))
  bad_size = Terms { module_size: each(0, 13, u32.max_value()), least_saving: each(1, 0) }
  expect plan_with_terms(stations, 9, bad_size) fails BadTerm.module_size
  expect plan_with_terms(stations, 9, Terms {
    least_saving: each(0.000003, 0),
  }) fails BadTerm.least_saving

  expect Demand.estimate never called
}

const large_move = [site(12, 12, (0, 12)), site(0, 0, (0, 12), Need { bikes: 12 })]

test "the largest module can travel full" {
  planned = plan_for(large_move, 12, Terms { module_size: 12, least_saving: 0.000004 })
  expect jobs(planned) == [(:module(0, 1, 12, 12), 12)]
}

fn lines(planned: Plan) -> List<(Int, Exchange)> {
  planned.sheet().map(line => (Int(line.times), line.exchange))
}

const bikes_only = [
  site(6, 5, (6, 6)),
  site(6, 0, (6, 6), Need { bikes: 3, weight: 2.0 }),
  site(6, 0, (6, 6), Need { bikes: 1 }),
]

test "alike jobs share a line of the sheet" {
  expect lines(plan_for(bikes_only, 0, Terms {})) == [(3, :bike(0, 1)), (1, :bike(0, 2))]
}

test "they share it even with another job between them" {
  expect lines(plan_for(two_takers, 9, threes))
    == [(2, :module(0, 1, 3, 0)), (1, :module(0, 2, 3, 0))]
}

test "a plan with no jobs has an empty sheet" {
  expect lines(plan_for(two_takers, 9, Terms { ..threes, most_sites: 1 })).is_empty()
  expect lines(plan_for([], 9, threes)).is_empty()
}

test "modules with different loads aren't alike" {
  expect lines(plan_for(one_taker, 7, threes))
    == [(1, :module(0, 1, 3, 0)), (1, :module(0, 1, 3, 2))]
}

test "an exchange among three stations stays one job" {
  expect lines(plan_for(bikes_apart, 2, Terms {})) == [(2, :dock_then_bike(0, 1, 2))]
}

test "the model is asked nothing for the sheet" with Demand = model_of(two_takers) {
  planned = plan_with_terms(stations_of(two_takers), 9, threes)
  asked = Demand.estimate.calls.size
  expect lines(planned).size == 2 and Demand.estimate.calls.size == asked
}

const one_dock = [site(6, 3, (6, 6)), site(1, 0, (1, 4), Need { bikes: 4 }), site(3, 1, (0, 3))]

test "bikes wait for the module that makes room for them" {
  expect lines(plan_for(one_dock, 3, threes))
    == [(1, :bike(0, 1)), (1, :module(2, 1, 3, 1)), (2, :bike(0, 1))]
}

test "a plan's final stations play no part in its sheet" {
  var planned = plan_for(bikes_only, 0, Terms {})
  match each(0..3) {
    0 => planned.stations = bikes_only.map(site => site.station)
    1 => planned.stations.truncate(2)
    else => planned.stations.push(site(2, 3, (2, 2)).station)
  }

  expect lines(planned) == [(3, :bike(0, 1)), (1, :bike(0, 2))]
}

test "a plan whose steps can't be done from its starting stations has no sheet" {
  var planned = plan_for(bikes_only, 0, Terms {})
  match each(0..4) {
    0 => planned.starting_stations = planned.stations
    1 => planned.starting_stations.truncate(2)
    2 => planned.starting_stations.push(site(2, 3, (2, 2)).station)
    else => planned.steps[0].exchange = :bike(1, 1)
  }

  expect planned.sheet() fails BadPlan {}
}

// Station 0 gives its three bikes, and then a fourth that a module has brought.
const passed_on = [
  site(4, 3, (2, 13), Need { empty_docks: 9, weight: 4.0 }),
  site(9, 4, (1, 17), Need { bikes: 10, empty_docks: 7 }),
  site(7, 5, (3, 13), Need { bikes: 1, weight: 4.0 }),
]

test "a plan that's cut short gets the sheet of a smaller budget" {
  var planned = plan_for(passed_on, 6, threes)
  expect planned.steps.size == 6

  planned.steps.truncate(5)
  expect lines(planned) == [(3, :bike(0, 1)), (1, :module(2, 0, 3, 1)), (1, :bike(0, 1))]
  expect lines(planned) == lines(plan_for(passed_on, 3, threes))

  planned.steps.clear()
  expect lines(planned).is_empty()
}

test "there's no sheet without a step that a later one needs" {
  var planned = plan_for(passed_on, 6, threes)
  expect planned.steps.remove(3).exchange == :module(2, 0, 3, 1)
  expect planned.sheet() fails BadPlan {}
}

const one_module = [site(10, 5, (4, 10)), site(4, 0, (4, 10), Need { empty_docks: 6 })]

test "a module can be edited to travel full, but no fuller" {
  var planned = plan_for(one_module, 2, twos)
  expect jobs(planned) == [(:module(0, 1, 2, 0), 2)]

  planned.steps[0].exchange = :module(0, 1, 2, 2)
  expect lines(planned) == [(1, :module(0, 1, 2, 2))]

  planned.steps[0].exchange = :module(0, 1, 2, 3)
  expect planned.sheet() fails BadPlan {}
}

// Plans the sites in every order, and returns the position that each was given too.
fn plan_in_each_order<n>(sites: [Site; n], dock_budget: u32, terms: Terms) -> (Plan, [Size; n]) {
  var given = sites, positions = [Size(0); n], free = List.filled_by(n, position => Size(position))
  for at, site in sites {
    positions[at] = free.remove(each(0..free.size))
    given[positions[at]] = site
  }

  (plan_for(given, dock_budget, terms), positions)
}

const two_sites = Terms { most_sites: 2 }
const short_of_docks = site(10, 0, (10, 30), Need { empty_docks: 30 })

test "a tie goes to the giver that had most to spare" {
  sites = [site(11, 0, (10, 11)), site(30, 0, (10, 30)), short_of_docks]
  (planned, [_, b, c]) = plan_in_each_order(sites, 20, two_sites)
  expect lines(planned) == [(20, :empty_dock(b, c))]
  expect planned.failures_before == 20 and planned.failures_after == 0
}

test "next it goes to the taker that had most room" {
  sites = [site(30, 0, (10, 30)), site(10, 0, (10, 11), Need { empty_docks: 30 }), short_of_docks]
  (planned, [a, _, c]) = plan_in_each_order(sites, 20, two_sites)
  expect lines(planned) == [(20, :empty_dock(a, c))]
  expect planned.failures_before - planned.failures_after == 20
}

test "a larger saving still comes before more room" {
  cramped = site(10, 0, (10, 11), Need { empty_docks: 30, weight: 2.0 })
  sites = [site(30, 0, (10, 30)), cramped, short_of_docks]
  (planned, [a, b, _]) = plan_in_each_order(sites, 20, two_sites)
  expect jobs(planned) == [(:empty_dock(a, b), 2)]
}

test "it's what was spare at the start that counts, even with no limit on sites" {
  sites = [site(13, 0, (10, 13)), site(14, 0, (10, 14)), short_of_docks]
  (planned, [a, b, c]) = plan_in_each_order(sites, 5, Terms {})
  saving: Failures = 1
  expect jobs(planned) == [b, b, b, b, a].map(giver => (Exchange.empty_dock(giver, c), saving))
}

test "fewer bikes come before more docks to spare" {
  sites = [
    site(12, 0, (10, 12)),
    site(30, 29, (10, 30)),
    site(10, 0, (10, 30), Need { empty_docks: 11 }),
  ]
  (planned, [a, _, c]) = plan_in_each_order(sites, 2, twos)
  expect jobs(planned) == [(:module(a, c, 2, 0), 1)]
}

test "a tie among three stations goes to the giver that had most to spare" {
  sites = [
    site(5, 0, (4, 5)),
    site(8, 0, (4, 8)),
    site(2, 2, (2, 2)),
    site(2, 2, (2, 4), Need { bikes: 4 }),
  ]
  (planned, [_, b, c, d]) = plan_in_each_order(sites, 2, Terms {})
  expect jobs(planned) == [(:dock_then_bike(b, c, d), 1), (:dock_then_bike(b, c, d), 1)]
  expect opened(planned) == [(b, 8, 6), (d, 2, 4)]
}

const small_steps = [
  site(9, 9, (6, 9), Need { empty_docks: 6, weight: 0.1 }),
  site(9, 0, (9, 12), Need { bikes: 6, weight: 0.1 }),
]

test "a module that's been installed doesn't come back" {
  planned = plan_for(small_steps, 12, Terms { ..threes, least_saving: 0.25 })
  expect jobs(planned) == [(:module(0, 1, 3, 3), 0.3)]
  expect opened(planned) == [(0, 9, 6), (1, 9, 12)]
}

test "on the default least saving, bikes do that work" {
  planned = plan_for(small_steps, 12, threes)
  expect lines(planned) == [(6, :bike(0, 1))]
  expect planned.saving_by_docks_moved == [1.2] and planned.opened_sites.is_empty()
}

const stopover = [
  site(4, 3, (2, 8), Need { bikes: 4, weight: 2.0 }),
  site(1, 0, (0, 5), Need { bikes: 3, empty_docks: 3, weight: 3.0 }),
  site(1, 0, (1, 3), Need { empty_docks: 4, weight: 4.0 }),
]

test "a module that's been installed doesn't go on to a third station" {
  planned = plan_for(stopover, 4, twos)
  expect jobs(planned) == [(:module(0, 1, 2, 1), 4)]
  expect planned.failures_before == 29 and planned.failures_after == 25
  expect opened(planned) == [(0, 4, 2), (1, 1, 3)]
}

const one_way = [site(4, 2, (2, 4)), site(2, 0, (2, 4), Need { empty_docks: 4 })]

test "the model is asked about a module that can't come back" {
  expect jobs(plan_for(one_way, 2, twos)) == [(:module(0, 1, 2, 0), 2)]
  asked = questions_for(one_way, 2, twos)
  expect asked.size == 12 and asked.last() == (0, 4, 4)
}

test "an edited plan isn't held to the budget, the terms or one-way docks" {
  var planned = plan_for(one_way, 2, twos)
  dock_back = Step { exchange: :empty_dock(1, 0), saving: 0, total_saving: 0 }
  planned.steps += [dock_back, dock_back]
  expect lines(planned) == [(1, :module(0, 1, 2, 0)), (2, :empty_dock(1, 0))]

  planned.steps.push(dock_back)
  expect planned.sheet() fails BadPlan {}
}
