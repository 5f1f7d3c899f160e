fn station(docks: u32, bikes: u32) -> Station {
  Station { docks, bikes, min_docks: 2, max_docks: 4 }
}

fn allowed_changes(station: Station, module_size: ModuleSize = 1) -> List<Change> {
  all_changes().filter(change => station.after(change, module_size) is not none)
}

test "a station may be at its limits, but not past them" {
  expect station(2, 0).flaw() is none and station(4, 4).flaw() is none
  expect station(1, 0).flaw() == :too_few_docks
  expect station(5, 0).flaw() == :too_many_docks
  expect station(3, 4).flaw() == :too_many_bikes
}

test "no number of docks suits a site whose limits are crossed" (docks: u32) {
  expect Station { docks, bikes: 0, min_docks: 4, max_docks: 2 }.flaw() is not none
}

test "an occupied dock takes its bike along" {
  expect station(3, 1).after(:lose_module(1), 1) == station(2, 0)
  expect station(3, 1).after(:gain_module(1), 1) == station(4, 2)
}

test "a full station at its largest can only give up a bike, with or without its dock" {
  expect allowed_changes(station(4, 4)) == [:lose_bike, :lose_module(1)]
}

test "an empty station at its smallest can only gain" {
  expect allowed_changes(station(2, 0)) == [:gain_bike, :gain_module(0), :gain_module(1)]
}

test "the largest counts don't overflow" {
  most = u32.max_value()
  largest = Station { docks: most, bikes: most, min_docks: 0, max_docks: most }
  expect allowed_changes(largest) == [:lose_bike, :lose_module(1)]
}

test "a module leaves with enough bikes that the rest still fit" {
  expect allowed_changes(station(4, 3), 2)
    == [:lose_bike, :gain_bike, :lose_module(1), :lose_module(2)]
  expect station(4, 3).after(:lose_module(2), 2) == station(2, 1)
}

test "a module that would pass either limit can't move" {
  expect allowed_changes(station(3, 1), 2) == [:lose_bike, :gain_bike]
}

test "each change has its own position" (change: Change) {
  expect Change.at(change.position()) == change
}
