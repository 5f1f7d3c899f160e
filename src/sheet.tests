import ./station { fixed, roomy }

fn sheet(jobs: [Exchange], stations: [Station]) -> List<(Int, Exchange)> {
  lines_for(jobs, stations).map(line => (Int(line.times), line.exchange))
}

test "jobs that differ in kind, direction, role or load aren't alike, and don't cancel" {
  jobs: List<Exchange> = [
    :bike(0, 1),
    :bike(1, 0),
    :empty_dock(0, 1),
    :occupied_dock(0, 1),
    :dock_then_bike(0, 1, 2),
    :dock_then_bike(1, 0, 2),
    :bike_then_dock(0, 1, 2),
    :module(0, 1, 2, 1),
    :module(0, 1, 3, 1),
    :module(0, 1, 3, 2),
  ]
  expect sheet(jobs + jobs.reversed(), List.filled(3, roomy(50, 25))) == jobs.map(job => (2, job))
}

// Each has station 0, a job that it can only take once, and a job that lets it take another.
const waits: List<(Station, Exchange, Exchange)> = [
  (roomy(4, 1), :bike(0, 1), :bike(2, 0)),
  (roomy(4, 3), :bike(1, 0), :bike(0, 2)),
  (roomy(4, 3), :empty_dock(0, 1), :bike(0, 2)),
  (roomy(4, 1), :dock_then_bike(1, 0, 2), :occupied_dock(2, 0)),
  (roomy(4, 3), :bike_then_dock(1, 0, 2), :empty_dock(2, 0)),
  (Station { ..roomy(9, 0), min_docks: 4 }, :module(0, 1, 3, 0), :module(2, 0, 3, 0)),
  (Station { ..roomy(9, 0), max_docks: 14 }, :module(1, 0, 3, 0), :module(0, 2, 3, 0)),
]

test "a job waits for whatever keeps a station within its limits" {
  (station, job, between) = each(waits)
  expect sheet([job, between, job], [station, roomy(20, 10), roomy(20, 10)])
    == [(1, job), (1, between), (1, job)]
}

test "a job waits if a line between them needs its bike" {
  expect sheet(
    [:bike(0, 1), :bike(0, 2), :bike(3, 0), :bike(0, 1)],
    [fixed(4, 2), fixed(4, 0), fixed(4, 0), fixed(4, 4)],
  ) == [(1, :bike(0, 1)), (1, :bike(0, 2)), (1, :bike(3, 0)), (1, :bike(0, 1))]
}

// Stations 0 to 2 need a further line, and the others are for the test.
const clash: List<Exchange> = [:bike(0, 1), :bike(2, 0), :bike(0, 1)]
const clashing = [fixed(1, 1), fixed(2, 0), fixed(1, 1)]

test "other jobs still share their lines" {
  expect sheet([:bike(3, 4)] + clash + [:bike(3, 4)], clashing + [fixed(2, 2), fixed(2, 0)])
    == [(2, :bike(3, 4))] + clash.map(job => (1, job))
}

test "a job needn't wait for a bike that a line above has come to bring" {
  jobs: List<Exchange> = [:bike(3, 4), :bike(4, 5), :bike(6, 4), :bike(4, 5), :bike(3, 4)]
  expect sheet(clash + jobs, clashing + [fixed(2, 2), fixed(2, 0), fixed(2, 0), fixed(1, 1)])[3..]
    == [(2, :bike(3, 4)), (2, :bike(4, 5)), (1, :bike(6, 4))]
}

test "two jobs that can only move up together both do" {
  // Stations 0 and 1 swap a bike, give all theirs to station 2, get one back, and swap again.
  swap: List<Exchange> = [:bike(0, 1), :bike(1, 0)]
  between: List<Exchange> = [:bike(0, 2), :bike(0, 2), :bike(1, 2), :bike(2, 0)]
  expect sheet(swap + between + swap, [fixed(4, 2), fixed(4, 1), fixed(4, 0)])
    == [(2, :bike(0, 1)), (2, :bike(1, 0)), (2, :bike(0, 2)), (1, :bike(1, 2)), (1, :bike(2, 0))]
}
