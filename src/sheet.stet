// Gathers a plan's alike jobs into the lines of a sheet for the crew.
//
// Jobs or lines are "safe" if every station stays within its limits as a crew works down them. The
// rules define that as `is_safe_order`, and each `is_safe` function here is proved against it.

part proofs/sheet, proofs/limits

import ./exchange { Exchange }
import ./rules {
  Stock, after_exchange, after_first_trip, after_jobs, bikes_in, docks_in, first_turns, is_among,
  is_safe_order, is_tally_of, is_within_limits, jobs_on, layout_of, repeats_of, touches,
}
import ./station { Station }

// One line of the crew's sheet: a job, and how many times to do it.
pub data Line { exchange: Exchange, times: Size }

// Alike jobs share a line, which stands where the first of them does. But that can put a job ahead
// of one that brings its bike or makes room for it, and then it has to wait for a further line.
pub fn lines_for(jobs: [Exchange], stations: [Station]) -> List<Line> {
  proved require every job in jobs { is_among(job, stations.size) }
  claim is_permutation(jobs_on(result), jobs)
  claim every line in result { line.times > 0 }
  claim if is_safe_order(stations, jobs) {
    is_safe_order(stations, jobs_on(result))
      and after_jobs(stations, jobs_on(result)) == after_jobs(stations, jobs)
  }

  claim every sheet: List<Line> {
    if is_tally_of(sheet, jobs) and is_safe_order(stations, jobs_on(sheet)) { result == sheet }
  }

  tallied = tally(jobs)
  proof counts_agree(tallied, jobs)
  proof safety_goes_by_station(tallied, stations)
  proof order_leaves_no_trace(jobs_on(tallied), jobs, stations)
  if is_safe_sheet(tallied, stations) { return tallied }

  // The plan's own order is safe, and each join keeps it so. One join may clear the way for
  // another that was refused before it.
  var lines = unjoined_lines(jobs)
  proof unjoined_lines_count(lines, jobs)
  loop {
    decreases lines.size
    invariant every job: Exchange { times_on(lines, job) == jobs.count_of(job) }
    invariant if is_safe_order(stations, jobs) { is_safe_at_each_station(lines, stations) }

    proof safety_goes_by_station(lines, stations)  // So a crew could follow these lines too.
    fewer = joined(lines, stations)
    if fewer.size == lines.size { return lines }
    lines = fewer
  }
}

// One line for each different job, where the first of them stands.
fn tally(jobs: [Exchange]) -> List<Line> {
  claim is_tally_of(result, jobs)
  claim every job: Exchange { times_on(result, job) == jobs.count_of(job) }
  claim every line in result { line.times > 0 }

  var counts = Map<Exchange, Size>()
  for done, job in jobs {
    invariant counts.keys() == first_turns(jobs[..done])
    invariant every other: Exchange { counts.has(other) == jobs[..done].has(other) }
    invariant every other, times in counts { times == jobs[..done].count_of(other) }

    counts.get_or_insert(job, 0) += 1
  }

  counts.map((exchange, times) => Line { exchange, times })
}

// A line for every job, even if it's like another.
fn unjoined_lines(jobs: [Exchange]) -> List<Line> {
  jobs.map(exchange => Line { exchange, times: 1 })
}

// Whether these jobs are safe in the order that they're given, before any are joined.
pub fn is_safe_as_listed(jobs: [Exchange], stations: [Station]) -> Bool {
  claim result == is_safe_order(stations, jobs)

  lines = unjoined_lines(jobs)
  proof unjoined_lines_count(lines, jobs)
  prove if are_among(lines, stations.size) {
    is_safe_order(stations, jobs) == is_safe_at_each_station(lines, stations)
  } by {
    safety_goes_by_station(lines, stations)
  }

  stations.all(station => station.flaw() is none) and is_safe_sheet(lines, stations)
}

// Whether these lines are safe, for stations that start within their limits.
fn is_safe_sheet(lines: [Line], take stations: List<Station>) -> Bool {
  claim if is_safe_at_each_station([], old stations) {
    result == is_safe_at_each_station(lines, old stations)
  }

  for done, line in lines {
    invariant if is_safe_at_each_station([], old stations) {
      is_safe_at_each_station(lines[..done], old stations)
    }

    invariant stations.size == (old stations).size
    invariant every index, start in old stations {
      is_like(stations[index], start, stock_after(start, index, lines[..done]))
    }

    proof top_is_safe(lines, done + 1, old stations)
    stations = after_repeats(stations, line.exchange, line.times) else return false
  }

  true
}

// Does a job so many times. Returns none if it names a station twice or one that doesn't exist, or
// if it leaves a station outside its limits.
//
// Each time moves a station the same way, so if it ends within its limits, it never left them.
fn after_repeats(take stations: List<Station>, job: Exchange, times: Size) -> List<Station>? {
  claim (result is not none) == ends_within_limits(old stations, job, times)
  claim if result is some(after) { is_after_repeats(after, old stations, job, times) }

  if job.repeats_a_station() { return none }
  for stop in job.stops() {
    edit station = stations.get(stop.index) else return none
    station = try station.after_gains(job.gain_at(stop.index), times)
  }

  stations
}

// Moves each line up into the last alike one above it, if no station would break its limits.
fn joined(lines: [Line], stations: [Station]) -> List<Line> {
  proved require are_among(lines, stations.size) and every line in lines { line.times > 0 }
  proved require every job: Exchange { times_on(lines, job) <= Size.largest() }
  claim result.size <= lines.size
  claim are_among(result, stations.size) and every line in result { line.times > 0 }
  claim every job: Exchange { times_on(result, job) == times_on(lines, job) }
  claim if is_safe_at_each_station(lines, stations) { is_safe_at_each_station(result, stations) }

  var draft = Draft { lines: [], last_line: Map(), visits: List.filled(stations.size, []) }
  for done, line in lines {
    invariant every job: Exchange { times_on(draft.lines, job) == times_on(lines[..done], job) }
    invariant if is_safe_at_each_station(lines, stations) {
      is_safe_at_each_station(draft.lines, stations)
    }

    invariant every index, start in stations {
      stock_after(start, index, draft.lines) == stock_after(start, index, lines[..done])
    }

    proof top_is_safe(lines, done + 1, stations)
    if not draft.join(line, stations) { draft.push(line) }
  }

  draft.lines
}

// The top of a sheet.
type Draft {
  lines: List<Line>,
  // The position of each job's last line.
  last_line: Map<Exchange, Size>,
  // For each station, the positions of the lines that stop there.
  visits: List<List<Size>>,
}
  claim are_among(@lines, @visits.size) and every line in @lines { line.times > 0 }
  claim every job, at in @last_line { at < @lines.size and @lines[at].exchange == job }
  claim every index, visits in @visits { lists_the_visits(visits, index, @lines) }

fn Draft.push(edit self, line: Line) {
  proved require is_among(line.exchange, @visits.size) and line.times > 0
  claim @lines == old @lines + [line] and @visits.size == (old @visits).size

  for stop in line.exchange.stops() { @visits[stop.index].push(@lines.size) }
  @last_line[line.exchange] = @lines.size
  @lines.push(line)
}

// Returns false, and changes nothing, if there's no alike line or it's too early for these jobs.
fn Draft.join(edit self, line: Line, stations: [Station]) -> Bool {
  proved require stations.size == @visits.size
  proved require times_on(@lines, line.exchange) + line.times <= Size.largest()
  claim @visits == old @visits and @lines.size == (old @lines).size
  claim if not result { @lines == old @lines }
  claim every job: Exchange {
    if result { times_on(@lines, job) == times_on(old @lines + [line], job) }
  }

  claim every index, start in stations {
    if result {
      stock_after(start, index, @lines) == stock_after(start, index, old @lines + [line])
    }
  }

  claim if is_safe_at_each_station(old @lines, stations) {
    is_safe_at_each_station(@lines, stations)
  }

  at = @last_line.get(line.exchange) else return false
  @lines[at].times += line.times
  prove every index, start in stations {
    stock_after(start, index, @lines) == stock_after(start, index, old @lines + [line])
      and if not touches(line.exchange, index) {
        is_safe_at(start, index, @lines) == is_safe_at(start, index, old @lines)
      }
  } by {
    join_only_moves_its_stations(start, index, old @lines, @lines, at, line)
  }

  fits = line.exchange.stops().all(stop => @is_safe_at(stop.index, stations[stop.index]))
  if not fits { @lines[at].times -= line.times }
  fits
}

// Whether this one station is within its limits at the end of each line.
fn Draft.is_safe_at(self, index: Size, start: Station) -> Bool {
  proved require index < @visits.size
  claim if result and is_safe_at(start, index, []) { is_safe_at(start, index, @lines) }

  var station = start
  spec var next = 0
  for at in @visits[index] {
    invariant is_like(station, start, stock_after(start, index, @lines[..next]))
    invariant if is_safe_at(start, index, []) { is_safe_at(start, index, @lines[..next]) }

    proof other_lines_change_nothing(start, index, @lines[..at], next)
    spec next = at + 1
    Line { exchange, times } = @lines[at]
    station = station.after_gains(exchange.gain_at(index), times) else return false
  }

  proof other_lines_change_nothing(start, index, @lines, next)
  true
}
