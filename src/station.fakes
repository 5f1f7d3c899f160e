// A station whose site limits won't get in the way.
pub fn roomy(docks: u32, bikes: u32) -> Station {
  Station { docks, bikes, min_docks: 0, max_docks: 99 }
}

// A station that has to keep the docks that it has.
pub fn fixed(docks: u32, bikes: u32) -> Station {
  Station { docks, bikes, min_docks: docks, max_docks: docks }
}

pub fn all_changes() -> List<Change> {
  List.filled_by(max_changes, position => Change.at(position))
}
