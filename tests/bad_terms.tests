// Terms that are out of range are refused.

import /docks { plan_with_terms }
import /src/demand { Demand }
import /src/terms { BadTerm, Terms }
import ./support/small_cities { model_of, one_taker, site, stations_of }

test "a bad term is named before a bad station, and the model is asked nothing"
    with Demand = model_of(one_taker) {
  stations = stations_of(each(one_taker[..], [one_taker[0], site(3, 0, (4, 10))]))
  bad_size = Terms { module_size: each(0, 13, u32.max_value()), least_saving: each(1, 0) }
  expect plan_with_terms(stations, 9, bad_size) fails BadTerm.module_size
  too_little = Terms { least_saving: each(0.000003, 0) }
  expect plan_with_terms(stations, 9, too_little) fails BadTerm.least_saving
  expect Demand.estimate never called
}
