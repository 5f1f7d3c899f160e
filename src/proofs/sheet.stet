// Shows that a sheet's lines add up to the plan's jobs.

part of sheet

spec fn times_on(lines: [Line], job: Exchange) -> Int {
  lines.sum(line => if line.exchange == job { line.times } else { 0 })
}

spec fn are_among(lines: [Line], count: Int) -> Bool {
  every line in lines { is_among(line.exchange, count) }
}

proof fn counts_agree(lines: [Line], jobs: [Exchange]) {
  require every job: Exchange { times_on(lines, job) == jobs.count_of(job) }
  claim is_permutation(jobs_on(lines), jobs)

  lines_count(lines)
}

proof fn lines_count(lines: [Line]) {
  claim every job: Exchange { jobs_on(lines).count_of(job) == times_on(lines, job) }

  if lines.last() is some(last) {
    lines_count(lines[..lines.size - 1])
    repeats_count(last.exchange, last.times)
  }
}

proof fn repeats_count(job: Exchange, times: Size) {
  claim every other: Exchange {
    repeats_of(job, times).count_of(other) == if job == other { times } else { 0 }
  }

  if times > 0 { repeats_count(job, times - 1) }
}

proof fn unjoined_lines_count(lines: [Line], jobs: [Exchange]) {
  require lines == jobs.map(exchange => Line { exchange, times: 1 })
  claim jobs_on(lines) == jobs
  claim every job: Exchange { times_on(lines, job) == jobs.count_of(job) }

  if jobs.size > 0 {
    unjoined_lines_count(lines[..lines.size - 1], jobs[..jobs.size - 1])
  }
}
