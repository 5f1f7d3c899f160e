// The terms that a city sets for its dock works, beside the budget.

import ./demand { Failures }

// A saving comes from up to six answers, each rounded by up to 0.625 millionths. A smaller one than
// this might be nothing but that rounding.
const min_saving: Failures = 0.000004

// The terms of the dock works. The defaults are those of `plan`.
pub data Terms {
  // A job is only listed if it saves this many riders. It has to be at least four millionths.
  least_saving: Failures = min_saving,
}

// The term that's out of its range.
pub table BadTerm | description: Str {
  least_saving    | "the least saving must be at least 0.000004 riders"
}

pub BadTerm is Shown {
  fn text(self) -> Text { @description }
}

pub fn Terms.flaw(self) -> BadTerm? {
  if @least_saving < min_saving { :least_saving } else { none }
}
