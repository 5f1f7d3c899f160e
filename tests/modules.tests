// Docks move in whole modules.

import /src/demand { Need }
import /src/terms { Terms }
import ./support/small_cities {
  bikes_apart, jobs, one_taker, opened, plan_for, questions_for, site, threes, twos,
}

test "a module carries the fewest bikes that save most" {
  planned = plan_for(one_taker, 7, threes)
  expect jobs(planned) == [(:module(0, 1, 3, 0), 3), (:module(0, 1, 3, 2), 2)]
  expect planned.saving_by_docks_moved == [0, 0, 0, 3, 3, 3, 5]
  expect opened(planned) == [(0, 10, 4), (1, 4, 10)]
}

test "a remainder too small for a module goes unused" {
  planned = plan_for(one_taker, 5, threes)
  expect jobs(planned) == [(:module(0, 1, 3, 0), 3)]
  expect planned.saving_by_docks_moved == [0, 0, 0, 3]
}

test "larger modules never go among three stations" {
  expect plan_for(bikes_apart, 2, Terms { ..twos, most_sites: 2 }).steps.is_empty()
}

const room_for_two = [site(10, 0, (4, 10)), site(4, 0, (4, 6), Need { empty_docks: 9 })]

test "a module that doesn't fit isn't offered or asked about" {
  expect plan_for(room_for_two, 6, threes).steps.is_empty()
  expect questions_for(room_for_two, 6, threes).all(((index, docks, _)) => index != 1 or docks == 4)
}

test "a smaller module fits where a larger one doesn't" {
  planned = plan_for(room_for_two, 6, twos)
  expect jobs(planned) == [(:module(0, 1, 2, 0), 2)]
  expect planned.saving_by_docks_moved == [0, 0, 2]
}

const large_move = [site(12, 12, (0, 12)), site(0, 0, (0, 12), Need { bikes: 12 })]

test "the largest module can travel full" {
  planned = plan_for(large_move, 12, Terms { module_size: 12, least_saving: 0.000004 })
  expect jobs(planned) == [(:module(0, 1, 12, 12), 12)]
}
