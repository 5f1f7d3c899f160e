// Checks a plan's sheet by having the tests' own crew work down it.

import /docks { Plan }
import /src/sheet { Line }
import /src/station { Station }
import ./crew { work_down }

pub fn check_sheet(stations: [Station], planned: Plan, finished: [Station]) {
  sheet = planned.sheet()
  expect work_down(stations, sheet) == finished

  jobs = planned.steps.map(step => step.exchange)
  tally = Set.of(jobs).map(exchange => Line { exchange, times: jobs.count(job => job == exchange) })
  if work_down(stations, tally) is not none { expect sheet == tally }

  // Each job's first line keeps its place, and its lines add up.
  expect sheet.all(line => line.times > 0)
  expect tally == Set.of(sheet.map(line => line.exchange)).map(exchange => Line {
    exchange,
    times: sheet.filter(line => line.exchange == exchange).sum(line => line.times),
  })

  // No further line could have been saved by moving it up.
  for later, line in sheet {
    for earlier in 0..later {
      if sheet[earlier].exchange != line.exchange { continue }
      var shorter = copy sheet
      shorter[earlier].times += shorter.remove(later).times
      expect work_down(stations, shorter) is none
    }
  }
}
