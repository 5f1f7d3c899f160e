// A station, and the ways in which one exchange can change it.

// A station's docks and morning bikes, and how many docks its site allows.
pub data Station {
  // All of its docks, whether empty or occupied.
  docks: u32,
  // The bikes that it starts the day with.
  bikes: u32,
  min_docks: u32,
  max_docks: u32,
}

// Why a station can't be as it's described.
pub table Flaw   | description: Str {
  too_few_docks  | "has fewer docks than its site's minimum"
  too_many_docks | "has more docks than its site's maximum"
  too_many_bikes | "has more bikes than docks"
}

pub fn Station.flaw(self) -> Flaw? {
  if @docks < @min_docks { return :too_few_docks }
  if @docks > @max_docks { return :too_many_docks }
  if @bikes > @docks { :too_many_bikes } else { none }
}

// How many docks it could give.
pub fn Station.spare(self) -> Int { Int(@docks) - @min_docks }

// How many docks it could take.
pub fn Station.room(self) -> Int { Int(@max_docks) - @docks }

const max_module_size = 12

// The docks in a module.
pub type ModuleSize = u32 where 1 <= it <= max_module_size

// The bikes that travel in a module.
pub type Load = u32 where it <= max_module_size

pub type Change = lose_bike | gain_bike | lose_module(bikes: Load) | gain_module(bikes: Load)

// The changes are numbered, with the lighter loads first. So those that a module of some size
// allows are the first so many.
pub const max_changes = 2 * max_module_size + 4
pub type Position = Int where 0 <= it < max_changes

pub fn change_count(module_size: ModuleSize) -> Size { 2 * module_size + 4 }

pub fn Change.position(self) -> Position {
  match self {
    :lose_bike => 0
    :gain_bike => 1
    :lose_module(bikes) => 2 * bikes + 2
    :gain_module(bikes) => 2 * bikes + 3
  }
}

pub fn Change.at(position: Position) -> Change {
  claim result.position() == position

  if position < 2 {
    return if position == 0 { :lose_bike } else { :gain_bike }
  }

  bikes = u32(position / 2 - 1)
  if position % 2 == 0 { :lose_module(bikes) } else { :gain_module(bikes) }
}

pub fn Change.moves_docks(self) -> Bool { self is :lose_module(_) | :gain_module(_) }

// The docks that a station gains.
pub fn Change.docks(self, module_size: ModuleSize) -> Int {
  match self {
    :lose_bike | :gain_bike => 0
    :lose_module(_) => -Int(module_size)
    :gain_module(_) => module_size
  }
}

// The bikes that a station gains.
pub fn Change.bikes(self) -> Int {
  match self {
    :lose_bike => -1
    :gain_bike => 1
    :lose_module(bikes) => -Int(bikes)
    :gain_module(bikes) => bikes
  }
}

// Returns the station after a change, or none if it has nothing to give, it has no room to take it,
// or the module can't hold that many bikes.
pub fn Station.after(self, change: Change, module_size: ModuleSize) -> Station? {
  if change.bikes().abs() > module_size { return none }
  @after_gains(Gain { docks: change.docks(module_size), bikes: change.bikes() }, 1)
}

// The docks and the bikes that one exchange adds to a station. A loss is negative.
pub data Gain { docks: Amount, bikes: Amount }

type Amount = Int where -max_module_size <= it <= max_module_size

// Returns the station after so many of these gains, or none if it would be outside its limits.
pub fn Station.after_gains(self, gain: Gain, times: Size) -> Station? {
  docks = @docks + gain.docks * times
  bikes = @bikes + gain.bikes * times
  if not (@min_docks <= docks <= @max_docks and 0 <= bikes <= docks) { return none }
  Station { ..self, docks: u32(docks), bikes: u32(bikes) }
}
