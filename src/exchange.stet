// The jobs that a work list is made of.

import ./station { Change }

// One job for the crew. It names each station by its position in the list that was planned.
pub type Exchange =
  // Move a bike.
  | bike(from: Size, to: Size)
  // Move a dock that has no bike in it.
  | empty_dock(from: Size, to: Size)
  // Move a dock together with its bike.
  | occupied_dock(from: Size, to: Size)
  // Move an empty dock, and then fill it with a bike from a third station.
  | dock_then_bike(dock_from: Size, bike_from: Size, to: Size)
  // Move a bike, and then take the dock that it was in to a third station.
  | bike_then_dock(from: Size, bike_to: Size, dock_to: Size)

// What an exchange does at one of its stations.
pub data Stop { index: Size, change: Change }

pub fn Exchange.stops(self) -> List<Stop> {
  match self {
    :bike(from, to) => [stop(from, :lose_bike), stop(to, :gain_bike)]
    :empty_dock(from, to) => [stop(from, :lose_empty_dock), stop(to, :gain_empty_dock)]
    :occupied_dock(from, to) => [stop(from, :lose_occupied_dock), stop(to, :gain_occupied_dock)]
    :dock_then_bike(dock_from, bike_from, to) => [
      stop(dock_from, :lose_empty_dock),
      stop(bike_from, :lose_bike),
      stop(to, :gain_occupied_dock),
    ]
    :bike_then_dock(from, bike_to, dock_to) => [
      stop(from, :lose_occupied_dock),
      stop(bike_to, :gain_bike),
      stop(dock_to, :gain_empty_dock),
    ]
  }
}

fn stop(index: Size, change: Change) -> Stop { Stop { index, change } }

pub fn Exchange.moves_a_dock(self) -> Bool { self is not :bike(_, _) }

// Each stop is priced as the only change to its station, so an exchange mustn't visit one twice.
pub fn Exchange.repeats_a_station(self) -> Bool {
  match self {
    :bike(from, to) | :empty_dock(from, to) | :occupied_dock(from, to) => from == to
    :dock_then_bike(a, b, c) | :bike_then_dock(a, b, c) => a == b or a == c or b == c
  }
}
