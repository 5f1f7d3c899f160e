// The jobs that a work list is made of.

import ./rules { bikes_in, docks_in }
import ./station { Change, Gain, Load, ModuleSize }

// One job for the crew. It names each station by its position in the list that was planned.
pub type Exchange =
  // Move a bike.
  | bike(from: Size, to: Size)
  // Move a dock that has no bike in it.
  | empty_dock(from: Size, to: Size)
  // Move a dock together with its bike.
  | occupied_dock(from: Size, to: Size)
  // Move an empty dock, and then fill it with a bike from a third station.
  | dock_then_bike(dock_from: Size, bike_from: Size, to: Size)
  // Move a bike, and then take the dock that it was in to a third station.
  | bike_then_dock(from: Size, bike_to: Size, dock_to: Size)
  // Move a module of two or more docks, with this many bikes in it. With modules of one, the cases
  // above are used instead.
  | module(from: Size, to: Size, docks: ModuleSize, bikes: Load)

// What an exchange does at one of its stations.
pub data Stop { index: Size, change: Change }

// The station that gives docks comes first, and the one that takes them comes last.
pub fn Exchange.stops(self) -> List<Stop> {
  match self {
    :bike(from, to) => [stop(from, :lose_bike), stop(to, :gain_bike)]
    :empty_dock(from, to) => [stop(from, :lose_module(0)), stop(to, :gain_module(0))]
    :occupied_dock(from, to) => [stop(from, :lose_module(1)), stop(to, :gain_module(1))]
    :dock_then_bike(dock_from, bike_from, to) => [
      stop(dock_from, :lose_module(0)),
      stop(bike_from, :lose_bike),
      stop(to, :gain_module(1)),
    ]
    :bike_then_dock(from, bike_to, dock_to) => [
      stop(from, :lose_module(1)),
      stop(bike_to, :gain_bike),
      stop(dock_to, :gain_module(0)),
    ]
    :module(from, to, _, bikes) => [stop(from, :lose_module(bikes)), stop(to, :gain_module(bikes))]
  }
}

fn stop(index: Size, change: Change) -> Stop { Stop { index, change } }

// What it does to the station at this position, which is nothing if it doesn't stop there.
pub fn Exchange.gain_at(self, index: Size) -> Gain {
  (docks, bikes) = match self {
    :bike(from, to) | :empty_dock(from, to) | :occupied_dock(from, to) | :module(from, to, _, _) =>
      (sign_at(index, from, to), sign_at(index, from, to))
    :dock_then_bike(dock_from, bike_from, to) =>
      (sign_at(index, dock_from, to), sign_at(index, bike_from, to))
    :bike_then_dock(from, bike_to, dock_to) =>
      (sign_at(index, from, dock_to), sign_at(index, from, bike_to))
  }

  Gain { docks: docks * @docks_moved(), bikes: bikes * @bikes_moved() }
}

// It's -1 where a trip starts, 1 where it ends, and 0 anywhere else.
fn sign_at(index: Size, from: Size, to: Size) -> Int { Int(index == to) - Int(index == from) }

// How many docks it moves.
export fn Exchange.docks_moved(self) -> u32 {
  claim result == docks_in(self)

  match self {
    :bike(_, _) => 0
    :empty_dock(_, _) | :occupied_dock(_, _) => 1
    :dock_then_bike(_, _, _) | :bike_then_dock(_, _, _) => 1
    :module(_, _, docks, _) => docks
  }
}

// How many bikes it moves.
export fn Exchange.bikes_moved(self) -> u32 {
  claim result == bikes_in(self)

  match self {
    :empty_dock(_, _) => 0
    :bike(_, _) | :occupied_dock(_, _) => 1
    :dock_then_bike(_, _, _) | :bike_then_dock(_, _, _) => 1
    :module(_, _, _, bikes) => bikes
  }
}

// Each stop is priced as the only change to its station, so an exchange mustn't visit one twice.
pub fn Exchange.repeats_a_station(self) -> Bool {
  match self {
    :bike(from, to) | :empty_dock(from, to) | :occupied_dock(from, to) => from == to
    :module(from, to, _, _) => from == to
    :dock_then_bike(a, b, c) | :bike_then_dock(a, b, c) => a == b or a == c or b == c
  }
}

// Only an edited plan can have a module with more bikes than docks.
pub fn Exchange.is_overloaded(self) -> Bool {
  self is :module(_, _, docks, bikes) and bikes > docks
}
