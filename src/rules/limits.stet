// Nothing is added or lost, and every station stays within its limits.

part of rules

// Wherever the crew stops, nothing has been added or lost, and every station is within its limits.
pub spec fn keeps_totals_and_limits(stations: [Station], steps: [Step]) -> Bool {
  every done in 0..=steps.size {
    layout = after_jobs(stations, jobs_of(steps[..done]))
    has_same_totals(layout, layout_of(stations)) and is_within_limits(layout, stations)
  }
}

// The same goes between the two trips of an exchange among three stations.
pub spec fn keeps_totals_and_limits_midway(stations: [Station], steps: [Step]) -> Bool {
  every at, step in steps {
    midway = after_first_trip(after_jobs(stations, jobs_of(steps[..at])), step.exchange)
    has_same_totals(midway, layout_of(stations)) and is_within_limits(midway, stations)
  }
}

pub spec fn has_same_totals(a: [Stock], b: [Stock]) -> Bool {
  a.sum(stock => stock.docks) == b.sum(stock => stock.docks)
    and a.sum(stock => stock.bikes) == b.sum(stock => stock.bikes)
}

pub spec fn is_within_limits(layout: [Stock], stations: [Station]) -> Bool {
  opaque

  layout.size == stations.size and every index, stock in layout {
    stations[index].min_docks <= stock.docks <= stations[index].max_docks
      and 0 <= stock.bikes <= stock.docks
  }
}

pub spec fn has_same_limits(a: [Station], b: [Station]) -> Bool { limits_of(a) == limits_of(b) }

spec fn limits_of(stations: [Station]) -> [(u32, u32)] {
  opaque

  claim result.size == stations.size
  claim every index, station in stations { result[index] == (station.min_docks, station.max_docks) }

  stations.map(station => (station.min_docks, station.max_docks))
}

// Done in turn, these jobs keep every station within its limits: at the start, after each job, and
// between the two trips of an exchange among three stations.
pub spec fn is_safe_order(stations: [Station], jobs: [Exchange]) -> Bool {
  claim if result { is_within_limits(layout_of(stations), stations) }
  claim if result { is_within_limits(after_jobs(stations, jobs), stations) }
  claim if result {
    every job in jobs { is_among(job, stations.size) }
  }

  last = jobs.last() else return is_within_limits(layout_of(stations), stations)
  earlier = jobs[..jobs.size - 1]
  is_safe_order(stations, earlier)
    and is_among(last, stations.size)
    and is_within_limits(after_first_trip(after_jobs(stations, earlier), last), stations)
    and is_within_limits(after_jobs(stations, jobs), stations)
}
