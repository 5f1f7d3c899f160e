// Shows that the best exchange on the shortlists is the best in the whole city.

part of network

// The same kind of exchange, with each station in turn replaced by a leader that's free.
spec fn Network.among_leaders(self, exchange: Exchange) -> Exchange {
  opaque

  stops = exchange.stops()
  last = stops[stops.size - 1]
  a = @ranking.stand_in(stops[0].change, stops[1].index, last.index)
  b = @ranking.stand_in(stops[1].change, a, if stops.size == 3 { last.index } else { a })
  c = @ranking.stand_in(last.change, a, b)
  match exchange {
    :bike(_, _) => :bike(a, b)
    :empty_dock(_, _) => :empty_dock(a, b)
    :occupied_dock(_, _) => :occupied_dock(a, b)
    :dock_then_bike(_, _, _) => :dock_then_bike(a, b, c)
    :bike_then_dock(_, _, _) => :bike_then_dock(a, b, c)
    :module(_, _, docks, bikes) => :module(a, b, docks, bikes)
  }
}

spec fn Network.can_replace(self, better: Exchange, rival: Exchange) -> Bool {
  @ranking.is_among_leaders(better)
    and @allows(better)
    and (better is :bike(_, _)) == (rival is :bike(_, _))
    and has_three_stops(better) == has_three_stops(rival)
    and bikes_in(better) == bikes_in(rival)
    and @quoted(better.stops()) >= @quoted(rival.stops())
}

proof fn Network.leaders_are_no_worse(self, rival: Exchange) {
  require @allows(rival)
  claim @can_replace(@among_leaders(rival), rival) by { cases rival }

  stops = rival.stops()
  last = stops[stops.size - 1]
  a = @ranking.stand_in(stops[0].change, stops[1].index, last.index)
  @ranking.stand_in_is_no_worse(
    @outlooks,
    stops[0].change,
    stops[0].index,
    stops[1].index,
    last.index,
  )
  if stops.size == 2 {
    @ranking.stand_in_is_no_worse(@outlooks, last.change, last.index, a, a)
  } else {
    b = @ranking.stand_in(stops[1].change, a, last.index)
    @ranking.stand_in_is_no_worse(@outlooks, stops[1].change, stops[1].index, a, last.index)
    @ranking.stand_in_is_no_worse(@outlooks, last.change, last.index, a, b)
  }
}
