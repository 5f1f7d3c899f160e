test "what one station loses, another gains" (exchange: Exchange) {
  expect exchange.stops().sum(stop => stop.change.docks) == 0
  expect exchange.stops().sum(stop => stop.change.bikes) == 0
}

test "an exchange moves one dock at most" (exchange: Exchange) {
  docks_taken = exchange.stops().count(stop => stop.change.docks < 0)
  expect docks_taken == if exchange.moves_a_dock() { 1 } else { 0 }
}

test "a repeated station is noticed in any position" (exchange: Exchange) {
  indexes = exchange.stops().map(stop => stop.index)
  expect exchange.repeats_a_station() == (Set.of(indexes).size < indexes.size)
}
