// Checks each step of a plan against a search of every job. It shares no code with the planner.

import /docks { OpenedSite, Plan }
import /src/station { Station }
import /src/terms { Terms }
import ./crew { Job, all_jobs, carry_out }
import ./models { failures }

// How far a crew has come.
data Works {
  start: List<Station>,
  stations: List<Station>,
  // The sign is -1 at a site that gave docks, and 1 at one that took them.
  opened: Map<Size, Int>,
  docks_left: u32,
}

// Returns none if the job isn't on offer.
fn Works.after(self, job: Job, terms: Terms) -> Works? {
  if job.docks > @docks_left { return none }
  stations = try carry_out(@stations, job.exchange)
  var opened = copy @opened
  for sign in [-1, 1] {
    for index, station in stations {
      if (Int(station.docks) - @stations[index].docks).sign() != sign { continue }
      if opened.get_or_insert(index, sign) != sign { return none }
    }
  }

  if terms.most_sites is some(most) and opened.size > most { return none }
  Works { start: @start, stations, opened, docks_left: @docks_left - job.docks }
}

// The job with the greatest merit should be chosen. It's none unless it's on offer and helps.
fn Works.merit(self, job: Job, terms: Terms) -> (Bool, Int, Int, Int, Int, Int)? {
  after = try @after(job, terms)
  saved = failures(@stations) - failures(after.stations)
  if saved < terms.least_saving.units { return none }

  var spare = 0, room = 0
  for index, start in @start {
    gained = Int(after.stations[index].docks) - @stations[index].docks
    if gained < 0 { spare = start.docks - start.min_docks }
    if gained > 0 { room = start.max_docks - start.docks }
  }

  (job.docks == 0, saved, -job.stops, -Int(job.bikes), spare, room)
}

pub fn check_every_step(stations: [Station], budget: u32, terms: Terms, planned: Plan) {
  jobs = all_jobs(stations.size, terms.module_size)
  var now = Works { start: stations, stations, opened: Map(), docks_left: budget }
  for step in planned.steps {
    job = jobs.first_where(job => job.exchange == step.exchange) else panic("the terms rule it out")
    merit = now.merit(job, terms) else panic("it isn't on offer, or it doesn't help")
    expect merit == jobs.filter_map(rival => now.merit(rival, terms)).max()
    expect step.saving.units == merit.1
    expect (step.exchange.docks_moved(), step.exchange.bikes_moved()) == (job.docks, job.bikes)

    now = now.after(job, terms) else panic("it has a merit, so it can be done")
    expect step.total_saving.units == failures(stations) - failures(now.stations)
  }

  expect jobs.all(job => now.merit(job, terms) is none)
  expect planned.stations == now.stations
  expect planned.saving_by_docks_moved.size == budget - now.docks_left + 1
  expect planned.failures_before.units == failures(stations)
  expect planned.failures_after.units == failures(now.stations)
  expect planned.opened_sites == now.opened.keys().map(index => OpenedSite {
    station: index,
    docks_before: stations[index].docks,
    docks_after: now.stations[index].docks,
  })
}
