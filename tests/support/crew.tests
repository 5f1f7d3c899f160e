// A crew that does jobs one trip at a time. It shares no code with the planner or the sheet.

import /src/exchange { Exchange }
import /src/sheet { Line }
import /src/station { Station }

fn move_bike(take stations: List<Station>, from: Size, to: Size) -> List<Station>? {
  if stations[from].bikes == 0 or stations[to].bikes == stations[to].docks { return none }
  stations[from].bikes -= 1
  stations[to].bikes += 1
  stations
}

fn move_docks(
  take stations: List<Station>,
  from: Size,
  to: Size,
  docks: u32,
  bikes: u32,
) -> List<Station>? {
  (giver, taker) = (stations[from], stations[to])
  if bikes > docks { return none }
  if giver.docks < giver.min_docks + docks or taker.docks + docks > taker.max_docks { return none }
  if giver.bikes < bikes or giver.bikes - bikes > giver.docks - docks { return none }
  stations[from].docks -= docks
  stations[from].bikes -= bikes
  stations[to].docks += docks
  stations[to].bikes += bikes
  stations
}

// Does a job as a crew would, one trip at a time. Returns none if any trip would break a limit.
pub fn carry_out(stations: [Station], exchange: Exchange) -> List<Station>? {
  match exchange {
    :bike(from, to) => move_bike(stations, from, to)
    :empty_dock(from, to) => move_docks(stations, from, to, docks: 1, bikes: 0)
    :occupied_dock(from, to) => move_docks(stations, from, to, docks: 1, bikes: 1)
    :dock_then_bike(dock_from, bike_from, to) =>
      move_bike(try move_docks(stations, dock_from, to, docks: 1, bikes: 0), bike_from, to)
    :bike_then_dock(from, bike_to, dock_to) =>
      move_docks(try move_bike(stations, from, bike_to), from, dock_to, docks: 1, bikes: 0)
    :module(from, to, docks, bikes) => move_docks(stations, from, to, docks, bikes)
  }
}

// Works down a sheet one trip at a time. Returns none if any trip would break a limit.
pub fn work_down(take stations: List<Station>, sheet: [Line]) -> List<Station>? {
  for line in sheet {
    for _ in 0..line.times { stations = try carry_out(stations, line.exchange) }
  }

  stations
}

pub data Job { exchange: Exchange, stops: Int, docks: u32, bikes: u32 }

// Every job that modules of this size allow, whether or not the stations could take it.
pub fn all_jobs(count: Size, module_size: u32) -> List<Job> {
  var jobs = List<Job>()
  for a in 0..count {
    for b in 0..count {
      if a == b { continue }
      jobs.push(Job { exchange: :bike(a, b), stops: 2, docks: 0, bikes: 1 })
      if module_size > 1 {
        for bikes in 0..=module_size {
          exchange = Exchange.module(a, b, module_size, bikes)
          jobs.push(Job { exchange, stops: 2, docks: module_size, bikes })
        }

        continue
      }

      jobs.push(Job { exchange: :empty_dock(a, b), stops: 2, docks: 1, bikes: 0 })
      jobs.push(Job { exchange: :occupied_dock(a, b), stops: 2, docks: 1, bikes: 1 })
      for c in 0..count {
        if c == a or c == b { continue }
        jobs.push(Job { exchange: :dock_then_bike(a, b, c), stops: 3, docks: 1, bikes: 1 })
        jobs.push(Job { exchange: :bike_then_dock(a, b, c), stops: 3, docks: 1, bikes: 1 })
      }
    }
  }

  jobs
}
