// Shows that a sheet is safe just if each station, taken alone, is within its limits at the end of
// each line.

part of sheet

spec fn gain_of(job: Exchange, index: Int) -> Stock {
  match job {
    :bike(from, to)
      | :empty_dock(from, to)
      | :occupied_dock(from, to)
      | :module(from, to, _, _) => Stock {
        docks: share(docks_in(job), index, from, to),
        bikes: share(bikes_in(job), index, from, to),
      }
    :dock_then_bike(dock_from, bike_from, to) => Stock {
      docks: share(1, index, dock_from, to),
      bikes: share(1, index, bike_from, to),
    }
    :bike_then_dock(from, bike_to, dock_to) => Stock {
      docks: share(1, index, from, dock_to),
      bikes: share(1, index, from, bike_to),
    }
  }
}

spec fn share(load: Int, index: Int, from: Int, to: Int) -> Int {
  (if index == to { load } else { 0 }) - (if index == from { load } else { 0 })
}

spec fn plus(stock: Stock, job: Exchange, index: Int, times: Int) -> Stock {
  gain = gain_of(job, index)
  Stock { docks: stock.docks + gain.docks * times, bikes: stock.bikes + gain.bikes * times }
}

spec fn stock_of(station: Station) -> Stock { Stock { docks: station.docks, bikes: station.bikes } }

spec fn can_hold(site: Station, stock: Stock) -> Bool {
  site.min_docks <= stock.docks <= site.max_docks and 0 <= stock.bikes <= stock.docks
}

// The station has this site's limits, and this stock.
spec fn is_like(station: Station, site: Station, stock: Stock) -> Bool {
  (station.min_docks, station.max_docks) == (site.min_docks, site.max_docks)
    and stock_of(station) == stock
}

spec fn ends_within_limits(stations: [Station], job: Exchange, times: Int) -> Bool {
  is_among(job, stations.size) and every index, station in stations {
    if touches(job, index) {
      can_hold(station, plus(stock_of(station), job, index, times))
    }
  }
}

spec fn is_after_repeats(after: [Station], before: [Station], job: Exchange, times: Int) -> Bool {
  after.size == before.size and every index, station in before {
    is_like(after[index], station, plus(stock_of(station), job, index, times))
  }
}

spec fn stock_after(start: Station, index: Int, lines: [Line]) -> Stock {
  last = lines.last() else return stock_of(start)
  plus(stock_after(start, index, lines[..lines.size - 1]), last.exchange, index, last.times)
}

// This one station is within its limits at the start, and at the end of each line.
spec fn is_safe_at(start: Station, index: Int, lines: [Line]) -> Bool {
  claim if result {
    can_hold(start, stock_of(start)) and can_hold(start, stock_after(start, index, lines))
  }

  can_hold(start, stock_after(start, index, lines))
    and (lines.is_empty() or is_safe_at(start, index, lines[..lines.size - 1]))
}

spec fn is_safe_at_each_station(lines: [Line], stations: [Station]) -> Bool {
  are_among(lines, stations.size)
    and every index, start in stations { is_safe_at(start, index, lines) }
}

// The positions rise, and no line that stops at the station is left out.
spec fn lists_the_visits(visits: [Size], index: Int, lines: [Line]) -> Bool {
  (every at in visits { at < lines.size })
    and (every later in 0..visits.size {
      every earlier in 0..later { visits[earlier] < visits[later] }
    })
    and every at, line in lines {
      if touches(line.exchange, index) { visits.has(at) }
    }
}

proof fn one_job(layout: [Stock], job: Exchange) {
  require is_among(job, layout.size)
  claim after_exchange(layout, job).size == layout.size
  claim every index, stock in layout {
    after_exchange(layout, job)[index] == plus(stock, job, index, 1)
  }
}

proof fn first_trip_fits(layout: [Stock], job: Exchange, stations: [Station]) {
  require is_among(job, layout.size)
  require is_within_limits(layout, stations),
    is_within_limits(after_exchange(layout, job), stations)
  claim is_within_limits(after_first_trip(layout, job), stations)
}

proof fn repeats_are_safe(jobs: [Exchange], job: Exchange, times: Size, stations: [Station]) {
  spec before = after_jobs(stations, jobs)
  spec all = jobs + repeats_of(job, times)

  require is_among(job, stations.size), before.size == stations.size

  claim after_jobs(stations, all).size == stations.size
  claim every index, stock in before {
    after_jobs(stations, all)[index] == plus(stock, job, index, times)
  }

  claim is_safe_order(stations, all)
    == (is_safe_order(stations, jobs) and is_within_limits(after_jobs(stations, all), stations))

  if times > 0 {
    fewer = jobs + repeats_of(job, times - 1)
    prove all == fewer + [job]
    repeats_are_safe(jobs, job, times - 1, stations)
    one_job(after_jobs(stations, fewer), job)
    if is_safe_order(stations, jobs) and is_within_limits(after_jobs(stations, all), stations) {
      prove every index, stock in before {
        can_hold(stations[index], plus(stock, job, index, times - 1))
      } by {
        what_lies_between_fits(stations[index], stock, job, index, times)
      }

      first_trip_fits(after_jobs(stations, fewer), job, stations)
    }
  }
}

proof fn what_lies_between_fits(
  site: Station,
  stock: Stock,
  job: Exchange,
  index: Int,
  times: Size,
) {
  require times > 0, can_hold(site, stock), can_hold(site, plus(stock, job, index, times))
  claim can_hold(site, plus(stock, job, index, times - 1))
}

proof fn lines_add_up(lines: [Line], stations: [Station]) {
  require are_among(lines, stations.size)
  claim after_jobs(stations, jobs_on(lines)).size == stations.size
  claim every index, start in stations {
    after_jobs(stations, jobs_on(lines))[index] == stock_after(start, index, lines)
  }

  if lines.last() is some(last) {
    lines_add_up(lines[..lines.size - 1], stations)
    repeats_are_safe(jobs_on(lines[..lines.size - 1]), last.exchange, last.times, stations)
  }
}

proof fn safety_goes_by_station(lines: [Line], stations: [Station]) {
  require are_among(lines, stations.size)
  claim is_safe_order(stations, jobs_on(lines)) == is_safe_at_each_station(lines, stations)

  lines_add_up(lines, stations)
  if lines.last() is some(last) {
    top = lines[..lines.size - 1]
    lines_add_up(top, stations)
    safety_goes_by_station(top, stations)
    repeats_are_safe(jobs_on(top), last.exchange, last.times, stations)
  }
}

proof fn jobs_add_up(jobs: [Exchange], stations: [Station]) {
  require every job in jobs { is_among(job, stations.size) }
  claim after_jobs(stations, jobs).size == stations.size
  claim every index, start in stations {
    after_jobs(stations, jobs)[index] == Stock {
      docks: start.docks + jobs.sum(job => gain_of(job, index).docks),
      bikes: start.bikes + jobs.sum(job => gain_of(job, index).bikes),
    }
  }

  if jobs.last() is some(last) {
    jobs_add_up(jobs[..jobs.size - 1], stations)
    one_job(after_jobs(stations, jobs[..jobs.size - 1]), last)
  }
}

proof fn order_leaves_no_trace(a: [Exchange], b: [Exchange], stations: [Station]) {
  require is_permutation(a, b), every job in b { is_among(job, stations.size) }
  claim after_jobs(stations, a) == after_jobs(stations, b)

  jobs_add_up(a, stations)
  jobs_add_up(b, stations)
}

proof fn top_is_safe(lines: [Line], count: Size, stations: [Station]) {
  require count <= lines.size
  claim if is_safe_at_each_station(lines, stations) {
    is_safe_at_each_station(lines[..count], stations)
  }

  if count < lines.size { top_is_safe(lines[..lines.size - 1], count, stations) }
}

proof fn other_lines_change_nothing(start: Station, index: Int, lines: [Line], from: Int) {
  require 0 <= from <= lines.size
  require every at in from..lines.size { not touches(lines[at].exchange, index) }
  claim stock_after(start, index, lines) == stock_after(start, index, lines[..from])
  claim is_safe_at(start, index, lines) == is_safe_at(start, index, lines[..from])

  if from < lines.size {
    other_lines_change_nothing(start, index, lines[..lines.size - 1], from)
  }
}

proof fn join_only_moves_its_stations(
  start: Station,
  index: Int,
  before: [Line],
  after: [Line],
  at: Size,
  line: Line,
) {
  require at < before.size, after.size == before.size
  require after == before.with_item_at(at, after[at])
  require before[at].exchange == line.exchange, after[at].exchange == line.exchange
  require after[at].times == before[at].times + line.times
  claim stock_after(start, index, after)
    == plus(stock_after(start, index, before), line.exchange, index, line.times)
  claim if not touches(line.exchange, index) {
    is_safe_at(start, index, after) == is_safe_at(start, index, before)
  }

  last = before.size - 1
  if at < last {
    join_only_moves_its_stations(start, index, before[..last], after[..last], at, line)
  }
}
