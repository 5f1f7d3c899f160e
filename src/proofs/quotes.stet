// Shows that the outlooks price every exchange that a crew could do, just as the model would.

part of network

// An exchange among three stations that names one of them twice only does a simpler one's job.
spec fn simplified(exchange: Exchange) -> Exchange {
  match exchange {
    :dock_then_bike(dock_from, bike_from, to) if dock_from == to => :bike(bike_from, to)
    :dock_then_bike(dock_from, bike_from, to) if bike_from == to => :empty_dock(dock_from, to)
    :dock_then_bike(dock_from, bike_from, to) if dock_from == bike_from =>
      :occupied_dock(dock_from, to)
    :bike_then_dock(from, bike_to, dock_to) if from == dock_to => :bike(from, bike_to)
    :bike_then_dock(from, bike_to, dock_to) if from == bike_to => :empty_dock(from, dock_to)
    :bike_then_dock(from, bike_to, dock_to) if bike_to == dock_to => :occupied_dock(from, dock_to)
    else => exchange
  }
}

proof fn simplified_does_the_same(layout: [Stock], exchange: Exchange) {
  spec after = after_exchange(layout, simplified(exchange))
  claim after == after_exchange(layout, exchange) by { cases exchange }
  claim if simplified(exchange).repeats_a_station() { after.is_empty() or after == layout }
}

proof fn Network.can_carry_out_what_fits(self, exchange: Exchange) {
  require not @outlooks.is_empty(), not exchange.repeats_a_station()
  require is_made_of_modules(exchange, @terms.module_size)
  require is_within_limits(after_exchange(@layout(), exchange), @starting_stations())
  require not reverses(exchange, @layout(), @starting_stations())
  claim @can_carry_out(exchange) by { cases exchange }

  prove every stop in exchange.stops() { stop.index < @outlooks.size }
  prove every stop in exchange.stops() {
    after_exchange(@layout(), exchange)[stop.index]
      == after_stop(@layout(), stop, @terms.module_size)[stop.index]
  } by {
    cases exchange
  }
}

proof fn Network.quotes_the_saving(self, model: Model, exchange: Exchange) {
  require @agrees_with(model), @can_carry_out(exchange)
  claim @quoted(exchange.stops()) == saving_of(model, @layout(), exchange)

  stops_make_the_exchange(@layout(), exchange, @terms.module_size)
  @quotes_add_up(model, exchange.stops())
}

proof fn Network.quotes_add_up(self, model: Model, stops: [Stop]) {
  require @agrees_with(model)
  require every at, stop in stops {
    stop.index < @outlooks.size
      and @outlooks[stop.index].saving(stop.change) is not none
      and every earlier in 0..at { stops[earlier].index != stop.index }
  }

  spec after = after_stops(@layout(), stops, @terms.module_size)
  claim after.size == @outlooks.size
  claim every index, stock in after {
    stock == @layout()[index] or any stop in stops { stop.index == index }
  }

  claim @quoted(stops) == failures_in(model, @layout()) - failures_in(model, after)

  if stops.last() is some(last) {
    @quotes_add_up(model, stops[..stops.size - 1])
    one_station_changes(
      after_stops(@layout(), stops[..stops.size - 1], @terms.module_size),
      last,
      @terms.module_size,
    )
  }
}

proof fn Network.rival_loses(
  self,
  model: Model,
  rival: Exchange,
  chosen: Offer?,
  may_move_a_module: Bool,
) {
  require @agrees_with(model)
  require @has_nothing_better(chosen, may_move_a_module)
  require terms_allow(rival, @terms, @opened.keys()),
    not reverses(rival, @layout(), @starting_stations())
  require is_within_limits(after_exchange(@layout(), rival), @starting_stations())
  claim not beats(
    rival,
    saving_of(model, @layout(), rival),
    chosen,
    @starting_stations(),
    @terms,
    may_move_a_module,
  )

  simplified_does_the_same(@layout(), rival)
  if not @outlooks.is_empty() and not simplified(rival).repeats_a_station() {
    @can_carry_out_what_fits(simplified(rival))
    @quotes_the_saving(model, simplified(rival))
  }
}

pub proof fn Network.best_quote_is_best_choice(self, chosen: Offer?, may_move_a_module: Bool) {
  require @has_nothing_better(chosen, may_move_a_module)
  claim every model: Model {
    if @agrees_with(model) {
      is_best_choice(
        model,
        @starting_stations(),
        @layout(),
        @opened.keys(),
        chosen,
        @terms,
        may_move_a_module,
      )
    }
  } by {
    prove every rival: Exchange {
      if terms_allow(rival, @terms, @opened.keys())
          and not reverses(rival, @layout(), @starting_stations())
          and is_within_limits(after_exchange(@layout(), rival), @starting_stations()) {
        not beats(
          rival,
          saving_of(model, @layout(), rival),
          chosen,
          @starting_stations(),
          @terms,
          may_move_a_module,
        )
      }
    } by {
      @rival_loses(model, rival, chosen, may_move_a_module)
    }
  }
}
