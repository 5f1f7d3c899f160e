// Shows that the best exchange on the shortlists is the best in the whole city.

part of network

// A leader that could take this stop instead. It's an open site if the stop's own station is one.
spec fn Network.stand_in(self, stop: Stop, busy: Size, also_busy: Size) -> Size {
  @ranking.stand_in(@pool_of(stop.index), stop.change, busy, also_busy)
}

spec fn Network.pool_of(self, index: Size) -> Pool {
  if @open_pool().has(index) { :open } else { :everywhere }
}

// It saves more, or as much with at least as much leeway.
spec fn Network.is_no_worse(self, a: Stop, b: Stop) -> Bool {
  if @quoted_at(a) != @quoted_at(b) { return @quoted_at(a) > @quoted_at(b) }
  @leeway_at(a) >= @leeway_at(b)
}

spec fn Network.leeway_at(self, stop: Stop) -> Int {
  @outlooks.get(stop.index)?.leeway(stop.change) else 0
}

proof fn Network.leeway_breaks_ties(self, exchange: Exchange) {
  require @can_carry_out(exchange)

  spec stops = exchange.stops()
  claim givers_spare(exchange, @starting_stations()) == @leeway_at(stops[0])
  claim takers_room(exchange, @starting_stations()) == @leeway_at(stops[stops.size - 1])
}

proof fn Network.stand_in_is_no_worse(self, stop: Stop, busy: Size, also_busy: Size) {
  require @can_make_stop(stop), stop.index != busy, stop.index != also_busy

  spec better = Stop { index: @stand_in(stop, busy, also_busy), change: stop.change }
  claim @ranking.is_leader(stop.change, better.index)
  claim better.index != busy and better.index != also_busy
  claim @can_make_stop(better) and @is_no_worse(better, stop)
  claim if @open_pool().has(stop.index) { @open_pool().has(better.index) }

  @ranking.stand_in_is_no_worse(
    @outlooks,
    @open_pool(),
    @pool_of(stop.index),
    stop.change,
    stop.index,
    busy,
    also_busy,
  )
}

// The same kind of exchange, with each station in turn replaced by a leader that's free.
spec fn Network.among_leaders(self, exchange: Exchange) -> Exchange {
  opaque

  stops = exchange.stops()
  last = stops[stops.size - 1]
  a = @stand_in(stops[0], stops[1].index, last.index)
  b = @stand_in(stops[1], a, if stops.size == 3 { last.index } else { a })
  c = @stand_in(last, a, b)
  match exchange {
    :bike(_, _) => :bike(a, b)
    :empty_dock(_, _) => :empty_dock(a, b)
    :occupied_dock(_, _) => :occupied_dock(a, b)
    :dock_then_bike(_, _, _) => :dock_then_bike(a, b, c)
    :bike_then_dock(_, _, _) => :bike_then_dock(a, b, c)
    :module(_, _, docks, bikes) => :module(a, b, docks, bikes)
  }
}

spec fn Network.can_replace(self, better: Exchange, rival: Exchange) -> Bool {
  @ranking.is_among_leaders(better)
    and @is_on_offer(better)
    and (better is :bike(_, _)) == (rival is :bike(_, _))
    and @quoted(better.stops()) >= @quoted(rival.stops())
    and (@quoted(better.stops()) > @quoted(rival.stops())
      or not wins_tie(rival, better, @starting_stations()))
}

proof fn Network.leaders_are_no_worse(self, rival: Exchange) {
  require @is_on_offer(rival)
  claim @can_replace(@among_leaders(rival), rival)

  stops = rival.stops()
  last = stops[stops.size - 1]
  a = @stand_in(stops[0], stops[1].index, last.index)
  @stand_in_is_no_worse(stops[0], stops[1].index, last.index)
  if stops.size == 2 {
    @stand_in_is_no_worse(last, a, a)
  } else {
    @stand_in_is_no_worse(stops[1], a, last.index)
    @stand_in_is_no_worse(last, a, @stand_in(stops[1], a, last.index))
  }

  @leeway_breaks_ties(rival)
  @leeway_breaks_ties(@among_leaders(rival))
}
