// Which plans get a sheet, and what its lines stand for.

part of rules

// A plan gets a sheet just if its jobs can be done. That means that their order is safe, and that
// no module carries more bikes than it has docks.
pub spec fn can_be_done(stations: [Station], jobs: [Exchange]) -> Bool {
  is_safe_order(stations, jobs) and every job in jobs {
    if job is :module(_, _, docks, bikes) { bikes <= docks }
  }
}

// What a crew does, one job at a time, as it works down a sheet.
pub spec fn jobs_on(sheet: [Line]) -> [Exchange] {
  last = sheet.last() else return []
  jobs_on(sheet[..sheet.size - 1]) + repeats_of(last.exchange, last.times)
}

pub spec fn repeats_of(job: Exchange, times: Int) -> [Exchange] {
  if times <= 0 { [] } else { repeats_of(job, times - 1) + [job] }
}

// It has one line for each different job, in the order of their first turns, with all its turns.
pub spec fn is_tally_of(sheet: [Line], jobs: [Exchange]) -> Bool {
  sheet.map(line => line.exchange) == first_turns(jobs)
    and every line in sheet { line.times == jobs.count_of(line.exchange) }
}

pub spec fn first_turns(jobs: [Exchange]) -> [Exchange] {
  last = jobs.last() else return []
  earlier = jobs[..jobs.size - 1]
  if earlier.has(last) { first_turns(earlier) } else { first_turns(earlier) + [last] }
}
