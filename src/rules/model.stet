// What the model may be asked, and what its answers count as.

part of rules

pub spec fn site_allows(stations: [Station], index: Size, docks: u32, bikes: u32) -> Bool {
  index < stations.size
    and stations[index].min_docks <= docks <= stations[index].max_docks
    and bikes <= docks
}

// The station has these numbers now, or could after one exchange.
pub spec fn is_within_one_change(stock: Stock, docks: u32, bikes: u32, module_size: Int) -> Bool {
  more_docks = docks - stock.docks
  more_bikes = bikes - stock.bikes
  (more_docks == 0 and -1 <= more_bikes <= 1)
    or (more_docks == module_size and 0 <= more_bikes <= module_size)
    or (more_docks == -module_size and -module_size <= more_bikes <= 0)
}

// Neither number is negative or a NaN, and together they're at most a billion.
pub spec fn is_usable(estimate: Estimate) -> Bool {
  estimate.failed_rentals >= 0.0
    and estimate.failed_returns >= 0.0
    and estimate.failed_rentals + estimate.failed_returns <= 1e9
}

// What an answer counts as, or none if it isn't usable.
pub spec fn millionths_in(estimate: Estimate) -> Int? {
  opaque

  claim (result is not none) == is_usable(estimate)
  claim if result is some(millionths) { 0 <= millionths <= 1_000_000_000_000_000 }

  if not is_usable(estimate) { return none }
  ((estimate.failed_rentals + estimate.failed_returns) * 1e6).round_half_even().to_int()
}

// A station's failures, in millionths. The claims hold whatever a table has for the questions that
// were never asked, so none of them rests on the 0 that fills a gap.
pub spec fn failures_at(model: Model, index: Int, docks: Int, bikes: Int) -> Int {
  // A proof's numbers have no limits, but a Question holds a Size and two u32s.
  if not (0 <= index <= Size.largest() and 0 <= bikes <= docks <= u32.max_value()) { return 0 }
  model.get((index, u32(docks), u32(bikes)))?.units else 0
}

// The whole city's failures, in millionths.
pub spec fn failures_in(model: Model, layout: [Stock]) -> Int {
  last = layout.last() else return 0
  failures_in(model, layout[..layout.size - 1])
    + failures_at(model, layout.size - 1, last.docks, last.bikes)
}
