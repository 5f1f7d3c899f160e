// What a job moves, and how it leaves the stations.

part of rules

// What stands at one station. A layout is a list of these.
pub spec data Stock { docks: Int, bikes: Int }

pub spec fn layout_of(stations: [Station]) -> [Stock] {
  stations.map(station => Stock { docks: station.docks, bikes: station.bikes })
}

pub spec fn jobs_of(steps: [Step]) -> [Exchange] { steps.map(step => step.exchange) }

pub spec fn touches(exchange: Exchange, index: Int) -> Bool {
  match exchange {
    :bike(a, b) | :empty_dock(a, b) | :occupied_dock(a, b) | :module(a, b, _, _) =>
      index == a or index == b
    :dock_then_bike(a, b, c) | :bike_then_dock(a, b, c) => index == a or index == b or index == c
  }
}

// It names different stations, of a city with this many.
pub spec fn is_among(job: Exchange, count: Int) -> Bool {
  match job {
    :bike(a, b) | :empty_dock(a, b) | :occupied_dock(a, b) | :module(a, b, _, _) =>
      a != b and max(a, b) < count
    :dock_then_bike(a, b, c) | :bike_then_dock(a, b, c) =>
      a != b and a != c and b != c and max(a, max(b, c)) < count
  }
}

spec fn has_three_stops(exchange: Exchange) -> Bool {
  exchange is :dock_then_bike(_, _, _) | :bike_then_dock(_, _, _)
}

// The station that gives docks.
pub spec fn giver_in(exchange: Exchange) -> Size? {
  match exchange {
    :bike(_, _) => none
    :empty_dock(from, _) | :occupied_dock(from, _) | :module(from, _, _, _) => from
    :dock_then_bike(from, _, _) | :bike_then_dock(from, _, _) => from
  }
}

// The station that takes docks.
pub spec fn taker_in(exchange: Exchange) -> Size? {
  match exchange {
    :bike(_, _) => none
    :empty_dock(_, to) | :occupied_dock(_, to) | :module(_, to, _, _) => to
    :dock_then_bike(_, _, to) | :bike_then_dock(_, _, to) => to
  }
}

pub spec fn docks_in(exchange: Exchange) -> Int {
  if exchange is :module(_, _, docks, _) { return docks }
  if exchange is :bike(_, _) { 0 } else { 1 }
}

pub spec fn bikes_in(exchange: Exchange) -> Int {
  if exchange is :module(_, _, _, bikes) { return bikes }
  if exchange is :empty_dock(_, _) { 0 } else { 1 }
}

// A trip to a station that doesn't exist leaves no layout, which can't be within the limits.
spec fn after_trip(layout: [Stock], from: Size, to: Size, docks: Int, bikes: Int) -> [Stock] {
  claim result.is_empty() or (result.size == layout.size and has_same_totals(result, layout))

  if from >= layout.size or to >= layout.size { return [] }
  loaded = layout.with_item_at(from, Stock {
    docks: layout[from].docks - docks,
    bikes: layout[from].bikes - bikes,
  })

  loaded.with_item_at(to, Stock {
    docks: loaded[to].docks + docks,
    bikes: loaded[to].bikes + bikes,
  })
}

pub spec fn after_exchange(layout: [Stock], exchange: Exchange) -> [Stock] {
  opaque

  claim result.is_empty() or (result.size == layout.size and has_same_totals(result, layout))

  match exchange {
    :bike(from, to) => after_trip(layout, from, to, 0, 1)
    :empty_dock(from, to) => after_trip(layout, from, to, 1, 0)
    :occupied_dock(from, to) => after_trip(layout, from, to, 1, 1)
    :dock_then_bike(dock_from, bike_from, to) =>
      after_trip(after_trip(layout, dock_from, to, 1, 0), bike_from, to, 0, 1)
    :bike_then_dock(from, bike_to, dock_to) =>
      after_trip(after_trip(layout, from, bike_to, 0, 1), from, dock_to, 1, 0)
    :module(from, to, docks, bikes) => after_trip(layout, from, to, docks, bikes)
  }
}

// An exchange among three stations takes two trips, and any other takes just one.
pub spec fn after_first_trip(layout: [Stock], exchange: Exchange) -> [Stock] {
  opaque

  claim result.is_empty() or has_same_totals(result, layout)

  match exchange {
    :bike(_, _) | :empty_dock(_, _) | :occupied_dock(_, _) | :module(_, _, _, _) =>
      after_exchange(layout, exchange)
    :dock_then_bike(dock_from, _, to) => after_trip(layout, dock_from, to, 1, 0)
    :bike_then_dock(from, bike_to, _) => after_trip(layout, from, bike_to, 0, 1)
  }
}

pub spec fn after_jobs(stations: [Station], jobs: [Exchange]) -> [Stock] {
  claim result.is_empty() or has_same_totals(result, layout_of(stations))

  last = jobs.last() else return layout_of(stations)
  after_exchange(after_jobs(stations, jobs[..jobs.size - 1]), last)
}
