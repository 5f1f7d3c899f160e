// A model that's easy to work out by hand. Each station needs so many bikes and so many empty
// docks, and being short of either by n turns away n * n riders.
pub data Need { bikes: Int = 0, empty_docks: Int = 0 }
pub data Shortages { needs: List<Need> }

pub Shortages is Demand {
  fn estimate(self, index: Size, docks: u32, bikes: u32) -> Estimate {
    need = @needs[index]
    Estimate {
      failed_rentals: F64(max(need.bikes - bikes, 0).pow(2)),
      failed_returns: F64(max(need.empty_docks - (docks - bikes), 0).pow(2)),
    }
  }
}
