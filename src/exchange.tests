test "what one station loses, another gains" (exchange: Exchange, module_size: ModuleSize) {
  expect exchange.stops().sum(stop => stop.change.docks(module_size)) == 0
  expect exchange.stops().sum(stop => stop.change.bikes()) == 0
}

test "an exchange moves one module at most, and says what it moves" (exchange: Exchange) {
  module_size = if exchange is :module(_, _, docks, _) { docks } else { 1 }
  changes = exchange.stops().map(stop => stop.change)
  modules_taken = changes.count(change => change.docks(module_size) < 0)
  expect modules_taken == if exchange is :bike(_, _) { 0 } else { 1 }
  expect exchange.docks_moved() == modules_taken * module_size
  expect exchange.bikes_moved() == changes.sum(change => max(change.bikes(), 0))
}

test "a repeated station is noticed in any position" (exchange: Exchange) {
  indexes = exchange.stops().map(stop => stop.index)
  expect exchange.repeats_a_station() == (Set.of(indexes).size < indexes.size)
}

test "a station gains what the stops there add up to" (exchange: Exchange, other: Size) {
  module_size = if exchange is :module(_, _, docks, _) { docks } else { 1 }
  for index in exchange.stops().map(stop => stop.index) + [other] {
    stops = exchange.stops().filter(stop => stop.index == index)
    expect exchange.gain_at(index) == Gain {
      docks: stops.sum(stop => stop.change.docks(module_size)),
      bikes: stops.sum(stop => stop.change.bikes()),
    }
  }
}
