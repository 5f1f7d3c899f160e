// Gathers a plan's alike jobs into the lines of a sheet for the crew.

part proofs/sheet

import ./exchange { Exchange }
import ./rules { is_among, jobs_on, repeats_of }
import ./station { Station }

// One line of the crew's sheet: a job, and how many times to do it.
pub data Line { exchange: Exchange, times: Size }

// Returns the stations as they were before the jobs, or none if the jobs can't have led to these.
pub fn stations_before(jobs: [Exchange], take stations: List<Station>) -> List<Station>? {
  claim if result is some(start) {
    every job in jobs { is_among(job, start.size) }
  }

  if stations.any(station => station.flaw() is not none) { return none }
  for job in reverse jobs { stations = try after_repeats(stations, job, -1) }
  stations
}

// Does a job so many times, or undoes it if that's negative. Returns none if it can't be done.
//
// Each time moves a station the same way, so if it ends within its limits, it never left them.
fn after_repeats(take stations: List<Station>, job: Exchange, times: Int) -> List<Station>? {
  proved require -1 <= times <= Size.largest()
  claim if result is some(after) {
    after.size == (old stations).size and is_among(job, after.size)
  }

  if job.repeats_a_station() { return none }
  for stop in job.stops() {
    edit station = stations.get(stop.index) else return none
    station = try station.after_gains(job.gain_at(stop.index), times)
  }

  stations
}

// Alike jobs share a line, which stands where the first of them does. But that can put a job ahead
// of one that brings its bike or makes room for it, and then it has to wait for a further line.
pub fn lines_for(jobs: [Exchange], stations: [Station]) -> List<Line> {
  proved require every job in jobs { is_among(job, stations.size) }
  claim is_permutation(jobs_on(result), jobs)
  claim every line in result { line.times > 0 }

  tallied = tally(jobs)
  proof counts_agree(tallied, jobs)
  if can_be_done(tallied, stations) { return tallied }

  // The plan's own order can be done, and each join keeps it so. One join may clear the way for
  // another that was refused before it.
  var lines = jobs.map(exchange => Line { exchange, times: 1 })
  proof singles_count(lines, jobs)
  loop {
    decreases lines.size
    invariant every job: Exchange { times_on(lines, job) == jobs.count_of(job) }
    invariant are_among(lines, stations.size) and every line in lines { line.times > 0 }

    proof counts_agree(lines, jobs)
    fewer = joined(lines, stations)
    if fewer.size == lines.size { return lines }
    lines = fewer
  }
}

fn tally(jobs: [Exchange]) -> List<Line> {
  claim every job: Exchange { times_on(result, job) == jobs.count_of(job) }
  claim every line in result { line.times > 0 }

  var counts = Map<Exchange, Size>()
  for job in jobs { counts.get_or_insert(job, 0) += 1 }
  counts.map((exchange, times) => Line { exchange, times })
}

fn can_be_done(lines: [Line], take stations: List<Station>) -> Bool {
  for line in lines {
    stations = after_repeats(stations, line.exchange, line.times) else return false
  }

  true
}

// Moves each line up into the last alike one above it, if no station would break its limits.
fn joined(lines: [Line], stations: [Station]) -> List<Line> {
  proved require are_among(lines, stations.size) and every line in lines { line.times > 0 }
  proved require every job: Exchange { times_on(lines, job) <= Size.largest() }
  claim result.size <= lines.size
  claim are_among(result, stations.size) and every line in result { line.times > 0 }
  claim every job: Exchange { times_on(result, job) == times_on(lines, job) }

  var draft = Draft { lines: [], last_line: Map(), visits: List.filled(stations.size, []) }
  for done, line in lines {
    invariant draft.lines.size <= done and draft.visits.size == stations.size
    invariant every job: Exchange { times_on(draft.lines, job) == times_on(lines[..done], job) }

    if not draft.join(line, stations) { draft.push(line) }
  }

  draft.lines
}

// The top of a sheet.
type Draft {
  lines: List<Line>,
  // The position of each job's last line.
  last_line: Map<Exchange, Size>,
  // For each station, the positions of the lines that stop there.
  visits: List<List<Size>>,
}
  claim are_among(@lines, @visits.size) and every line in @lines { line.times > 0 }
  claim every job, at in @last_line { at < @lines.size and @lines[at].exchange == job }
  claim every visits in @visits {
    every at in visits { at < @lines.size }
  }

fn Draft.push(edit self, line: Line) {
  proved require is_among(line.exchange, @visits.size) and line.times > 0

  for stop in line.exchange.stops() { @visits[stop.index].push(@lines.size) }
  @last_line[line.exchange] = @lines.size
  @lines.push(line)
}

// Returns false, and changes nothing, if there's no alike line or it's too early for these jobs.
fn Draft.join(edit self, line: Line, stations: [Station]) -> Bool {
  proved require stations.size == @visits.size
  proved require times_on(@lines, line.exchange) + line.times <= Size.largest()

  at = @last_line.get(line.exchange) else return false
  @lines[at].times += line.times
  fits = line.exchange.stops().all(stop => @keeps_limits_at(stop.index, stations[stop.index]))
  if not fits { @lines[at].times -= line.times }
  fits
}

fn Draft.keeps_limits_at(self, index: Size, start: Station) -> Bool {
  proved require index < @visits.size

  var station = start
  for at in @visits[index] {
    Line { exchange, times } = @lines[at]
    station = station.after_gains(exchange.gain_at(index), times) else return false
  }

  true
}
