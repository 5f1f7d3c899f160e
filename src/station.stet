// A station, and the six ways in which one exchange can change it.

// A station's docks and morning bikes, and how many docks its site allows.
pub data Station {
  // All of its docks, whether empty or occupied.
  docks: u32,
  // The bikes that it starts the day with.
  bikes: u32,
  min_docks: u32,
  max_docks: u32,
}

// Why a station can't be as it's described.
pub table Flaw   | description: Str {
  too_few_docks  | "has fewer docks than its site's minimum"
  too_many_docks | "has more docks than its site's maximum"
  too_many_bikes | "has more bikes than docks"
}

pub fn Station.flaw(self) -> Flaw? {
  if @docks < @min_docks { return :too_few_docks }
  if @docks > @max_docks { return :too_many_docks }
  if @bikes > @docks { :too_many_bikes } else { none }
}

pub table Change     | docks: Int | bikes: Int {
  lose_bike          | 0          | -1
  gain_bike          | 0          | 1
  lose_empty_dock    | -1         | 0
  gain_empty_dock    | 1          | 0
  lose_occupied_dock | -1         | -1
  gain_occupied_dock | 1          | 1
}

// Returns the station after a change, or none if it has nothing to give or no room to take it.
pub fn Station.after(self, change: Change) -> Station? {
  docks = Int(@docks) + change.docks
  bikes = Int(@bikes) + change.bikes
  if not (@min_docks <= docks <= @max_docks and 0 <= bikes <= docks) { return none }
  Station { ..self, docks: u32(docks), bikes: u32(bikes) }
}
