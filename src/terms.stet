// The terms that a city sets for its dock works, beside the budget.

import ./demand { Failures }
import ./station { ModuleSize }

// A saving comes from up to six answers, each rounded by up to 0.625 millionths. A smaller one than
// this might be nothing but that rounding.
const min_saving: Failures = 0.000004

// The terms of the dock works. The defaults are those of `plan`.
pub data Terms {
  // Docks move in modules of this many, from 1 to 12.
  module_size: u32 = 1,
  // Docks may be added or removed at this many stations at most, or at any number if it's none.
  most_sites: u32? = none,
  // A job is only listed if it saves this many riders. It has to be at least four millionths.
  least_saving: Failures = min_saving,
}

// The term that's out of its range.
pub table BadTerm | description: Str {
  module_size     | "the module size must be from 1 to 12 docks"
  least_saving    | "the least saving must be at least 0.000004 riders"
}

pub BadTerm is Shown {
  fn text(self) -> Text { @description }
}

pub fn Terms.flaw(self) -> BadTerm? {
  if ModuleSize.of(@module_size) is none { return :module_size }
  if @least_saving < min_saving { :least_saving } else { none }
}
