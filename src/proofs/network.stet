// Shows that changing one station at a time does what a whole exchange should.

part of network

spec fn after_stop(layout: [Stock], stop: Stop, module_size: ModuleSize) -> [Stock] {
  stock = layout.get(stop.index) else return layout
  layout.with_item_at(stop.index, Stock {
    docks: stock.docks + stop.change.docks(module_size),
    bikes: stock.bikes + stop.change.bikes(),
  })
}

spec fn after_stops(layout: [Stock], stops: [Stop], module_size: ModuleSize) -> [Stock] {
  last = stops.last() else return layout
  after_stop(after_stops(layout, stops[..stops.size - 1], module_size), last, module_size)
}

proof fn stops_make_the_exchange(layout: [Stock], exchange: Exchange, module_size: ModuleSize) {
  require is_made_of_modules(exchange, module_size)
  require not exchange.repeats_a_station(),
    every stop in exchange.stops() { stop.index < layout.size }
  claim after_stops(layout, exchange.stops(), module_size) == after_exchange(layout, exchange) by {
    unfold after_stops(layout, exchange.stops(), module_size) 4
  }
}

proof fn each_stop_is_final(layout: [Stock], exchange: Exchange, module_size: ModuleSize) {
  require is_made_of_modules(exchange, module_size)
  require not exchange.repeats_a_station(),
    every stop in exchange.stops() { stop.index < layout.size }
  claim every stop in exchange.stops() {
    after_exchange(layout, exchange).get(stop.index)
      == after_stop(layout, stop, module_size)[stop.index]
  }
}

proof fn one_station_changes(layout: [Stock], stop: Stop, module_size: ModuleSize) {
  claim every model: Model {
    if layout.get(stop.index) is some(stock) {
      failures_in(model, after_stop(layout, stop, module_size))
        == failures_in(model, layout)
          - failures_at(model, stop.index, stock.docks, stock.bikes)
          + failures_at(
            model,
            stop.index,
            stock.docks + stop.change.docks(module_size),
            stock.bikes + stop.change.bikes(),
          )
    }
  }

  if layout.size > 0 {
    one_station_changes(layout[..layout.size - 1], stop, module_size)
  }
}

pub proof fn Network.keeps_the_limits(self) {
  claim has_same_limits(@current_stations(), @starting_stations())
  claim is_within_limits(@layout(), @starting_stations())
}

pub proof fn Network.first_trip_is_safe(self, exchange: Exchange) {
  require @can_carry_out(exchange)
  claim is_within_limits(after_first_trip(@layout(), exchange), @starting_stations())
}

pub proof fn Network.never_reverses(self, exchange: Exchange) {
  require @can_carry_out(exchange)
  claim not reverses(exchange, @layout(), @starting_stations())
}

pub proof fn Network.no_part_exceeds_the_whole(self, count: Int) {
  require 0 <= count <= @outlooks.size
  decreases @outlooks.size - count
  claim every model: Model {
    if @agrees_with(model) {
      failures_in(model, @layout()[..count]) <= failures_in(model, @layout())
    }
  }

  if count < @outlooks.size { @no_part_exceeds_the_whole(count + 1) }
}
