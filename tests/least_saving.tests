// The least that an exchange has to save, which is four millionths of a rider by default.

import /docks { Step, plan }
import /src/demand { Demand, Estimate }
import /src/exchange { Exchange }
import /src/station { Station, roomy }
import /src/terms { Terms }
import ./support/small_cities { jobs, plan_for, small_gain, threes }

const start = roomy(4, 2)

// Each kind of exchange, and how it leaves stations that were all like `start`.
const outcomes: List<(Exchange, List<Station>)> = [
  (:bike(0, 1), [roomy(4, 1), roomy(4, 3)]),
  (:empty_dock(0, 1), [roomy(3, 2), roomy(5, 2)]),
  (:occupied_dock(0, 1), [roomy(3, 1), roomy(5, 3)]),
  (:dock_then_bike(0, 1, 2), [roomy(3, 2), roomy(4, 1), roomy(5, 3)]),
  (:bike_then_dock(0, 1, 2), [roomy(3, 1), roomy(4, 3), roomy(5, 2)]),
]

// Each station turns away `at_start` millionths of a rider as it starts, and its own `at_goal` as
// `goal` has it. Anything else is far worse, so only one exchange could help.
type OneGoal { goal: List<Station>, at_start: F64, at_goal: List<F64> }

OneGoal is Demand {
  fn estimate(self, index: Size, docks: u32, bikes: u32) -> Estimate {
    var millionths = 1e6
    if roomy(docks, bikes) == start { millionths = @at_start }
    if roomy(docks, bikes) == @goal[index] { millionths = @at_goal[index] }
    Estimate { failed_rentals: millionths / 1e6, failed_returns: 0.0 }
  }
}

fn steps_toward(goal: [Station], at_start: F64, at_goal: [F64]) -> List<Step> {
  with Demand = OneGoal { goal, at_start, at_goal } { plan(goal.map(_ => start), 1).steps }
}

test "an exchange that saves four millionths is listed" {
  (exchange, goal) = each(outcomes)
  expect steps_toward(goal, 10.0, [6.0, 10.0, 10.0])
    == [Step { exchange, saving: 0.000004, total_saving: 0.000004 }]
}

test "an exchange that saves three millionths isn't listed" {
  (_, goal) = each(outcomes)
  expect steps_toward(goal, 10.0, [7.0, 10.0, 10.0]).is_empty()
}

test "the least saving is of the whole exchange, and not of any one station" {
  (exchange, goal) = each(outcomes)
  expect steps_toward(goal, 10.0, [8.0, 8.0, 10.0]).map(step => step.exchange) == [exchange]
  expect steps_toward(goal, 10.0, [1.0, 16.0, 10.0]).is_empty()
}

test "it's the rounded answers that have to differ by four millionths" {
  (_, goal) = each(outcomes)
  expect steps_toward(goal, 10.501, [7.499, 10.501, 10.501]).size == 1
  expect steps_toward(goal, 10.499, [6.501, 10.499, 10.499]).is_empty()
}

test "a harmful exchange isn't listed, even if every answer rounds in its favor" {
  (_, goal) = each(outcomes)
  expect steps_toward(goal, 10.501, [11.499, 10.499, 10.499]).is_empty()
}

test "a bike that saves just the least saving comes before a module" {
  planned = plan_for(small_gain, 3, Terms { ..threes, least_saving: 0.5 })
  expect jobs(planned) == [(:bike(0, 1), 0.5), (:module(0, 2, 3, 0), 3)]
  expect planned.saving_by_docks_moved == [0.5, 0.5, 0.5, 3.5]
}

test "a bike that saves a millionth under the least saving is passed over" {
  planned = plan_for(small_gain, 3, Terms { ..threes, least_saving: 0.500001 })
  expect jobs(planned) == [(:module(0, 2, 3, 0), 3)]
  expect planned.saving_by_docks_moved == [0, 0, 0, 3]
}
