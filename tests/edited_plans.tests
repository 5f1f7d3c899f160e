// The crew's sheet, for a plan that the caller has changed.

import random
import /docks { BadPlan, Step, plan_with_terms }
import /src/demand { Demand, Need, SquaredShortages }
import /src/sheet { Line }
import /src/terms { Terms }
import ./support/crew { Job, all_jobs, work_down }
import ./support/random_cities { docks_for, random_city, random_terms }
import ./support/sheet_check { check_sheet }
import ./support/small_cities { bikes_only, jobs, lines, one_way, plan_for, site, threes, twos }

test "a plan's final stations play no part in its sheet" {
  var planned = plan_for(bikes_only, 0, Terms {})
  match each(0..3) {
    0 => planned.stations = bikes_only.map(site => site.station)
    1 => planned.stations.truncate(2)
    else => planned.stations.push(site(2, 3, (2, 2)).station)
  }

  expect lines(planned) == [(3, :bike(0, 1)), (1, :bike(0, 2))]
}

test "a plan whose steps can't be done from its starting stations has no sheet" {
  var planned = plan_for(bikes_only, 0, Terms {})
  match each(0..4) {
    0 => planned.starting_stations = planned.stations
    1 => planned.starting_stations.truncate(2)
    2 => planned.starting_stations.push(site(2, 3, (2, 2)).station)
    else => planned.steps[0].exchange = :bike(1, 1)
  }

  expect planned.sheet() fails BadPlan {}
}

// Station 0 gives its three bikes, and then a fourth that a module has brought.
const passed_on = [
  site(4, 3, (2, 13), Need { empty_docks: 9, weight: 4.0 }),
  site(9, 4, (1, 17), Need { bikes: 10, empty_docks: 7 }),
  site(7, 5, (3, 13), Need { bikes: 1, weight: 4.0 }),
]

test "a plan that's cut short gets the sheet of a smaller budget" {
  var planned = plan_for(passed_on, 6, threes)
  expect planned.steps.size == 6

  planned.steps.truncate(5)
  expect lines(planned) == [(3, :bike(0, 1)), (1, :module(2, 0, 3, 1)), (1, :bike(0, 1))]
  expect lines(planned) == lines(plan_for(passed_on, 3, threes))

  planned.steps.clear()
  expect lines(planned).is_empty()
}

test "there's no sheet without a step that a later one needs" {
  var planned = plan_for(passed_on, 6, threes)
  expect planned.steps.remove(3).exchange == :module(2, 0, 3, 1)
  expect planned.sheet() fails BadPlan {}
}

const one_module = [site(10, 5, (4, 10)), site(4, 0, (4, 10), Need { empty_docks: 6 })]

test "a module can be edited to travel full, but no fuller" {
  var planned = plan_for(one_module, 2, twos)
  expect jobs(planned) == [(:module(0, 1, 2, 0), 2)]

  planned.steps[0].exchange = :module(0, 1, 2, 2)
  expect lines(planned) == [(1, :module(0, 1, 2, 2))]

  planned.steps[0].exchange = :module(0, 1, 2, 3)
  expect planned.sheet() fails BadPlan {}
}

test "an edited plan isn't held to the budget, the terms or one-way docks" {
  var planned = plan_for(one_way, 2, twos)
  dock_back = Step { exchange: :empty_dock(1, 0), saving: 0, total_saving: 0 }
  planned.steps += [dock_back, dock_back]
  expect lines(planned) == [(1, :module(0, 1, 2, 0)), (2, :empty_dock(1, 0))]

  planned.steps.push(dock_back)
  expect planned.sheet() fails BadPlan {}
}

// Cuts the list short, or strikes out, moves, repeats or replaces one of its steps.
fn edit_at_random(edit rng: random.Rng, edit steps: List<Step>, choices: [Job]) {
  if steps.is_empty() { return }
  (at, other) = (rng.below(steps.size), rng.below(steps.size))
  match rng.below(6) {
    0 => steps.truncate(at)
    1 => _ = steps.remove(at)
    2 => steps.swap(at, other)
    3 => steps.insert(other, steps[at])
    4 if steps[at].exchange is :module(from, to, docks, _) and docks < 12 =>
      steps[at].exchange = :module(from, to, docks, docks + u32(rng.below(2)))
    else => steps[at].exchange = choices[rng.below(choices.size)].exchange
  }
}

test "an edited plan gets a safe sheet if its steps can be done, and otherwise none" (seed: u32) {
  var rng = random.new(seed)
  terms = random_terms(edit rng)
  (stations, needs) = random_city(edit rng, 2 + rng.below(4), docks_for(terms))
  planned = with Demand = SquaredShortages { needs } { plan_with_terms(stations, 99, terms) }
  choices = all_jobs(stations.size, terms.module_size)
  for _ in 0..10 {
    var edited = copy planned
    for _ in 0..=rng.below(2) { edit_at_random(edit rng, edit edited.steps, choices) }

    in_order = edited.steps.map(step => Line { exchange: step.exchange, times: 1 })
    match work_down(stations, in_order) {
      some(finished) => check_sheet(stations, edited, finished)
      none => expect edited.sheet() fails BadPlan {}
    }
  }
}
