// Gathers a plan's alike jobs into the lines of a sheet for the crew.

import ./exchange { Exchange }

// One line of the crew's sheet: a job, and how many times to do it.
pub data Line { exchange: Exchange, times: Size }

// Alike jobs share a line, which stands where the first of them does.
pub fn lines_for(jobs: [Exchange]) -> List<Line> {
  var tally = Map<Exchange, Size>()
  for job in jobs { tally.get_or_insert(job, 0) += 1 }
  tally.map((exchange, times) => Line { exchange, times })
}
