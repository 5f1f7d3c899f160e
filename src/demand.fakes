// Two models that are easy to work out by hand.

// The bikes and the empty docks that a station needs. Its failures are multiplied by its weight.
pub data Need { bikes: Int = 0, empty_docks: Int = 0, weight: F64 = 1.0 }

fn Need.estimate(self, docks: u32, bikes: u32, power: Size) -> Estimate {
  Estimate {
    failed_rentals: F64(max(@bikes - bikes, 0).pow(power)) * @weight,
    failed_returns: F64(max(@empty_docks - (docks - bikes), 0).pow(power)) * @weight,
  }
}

// Being short of bikes or of empty docks by n turns away n riders, which makes for many ties.
pub data Shortages { needs: List<Need> }

pub Shortages is Demand {
  fn estimate(self, index: Size, docks: u32, bikes: u32) -> Estimate {
    @needs[index].estimate(docks, bikes, power: 1)
  }
}

// Being short by n turns away n * n riders.
pub data SquaredShortages { needs: List<Need> }

pub SquaredShortages is Demand {
  fn estimate(self, index: Size, docks: u32, bikes: u32) -> Estimate {
    @needs[index].estimate(docks, bikes, power: 2)
  }
}
