const plaza = Station { docks: 10, bikes: 4, min_docks: 0, max_docks: 20 }

// Spells out each question in the digits of its answer.
type Echo {}

Echo is Demand {
  fn estimate(self, index: Size, docks: u32, bikes: u32) -> Estimate {
    Estimate { failed_rentals: F64(index * 100 + docks), failed_returns: F64(bikes) / 10.0 }
  }
}

fn total_of(failed_rentals: F64, failed_returns: F64) -> Failures? {
  Estimate { failed_rentals, failed_returns }.total()
}

test "rentals and returns are added, and rounded to a millionth" {
  expect total_of(0.1, 0.2) == 0.3
  expect total_of(1.0 / 3.0, 1.0 / 3.0) == 0.666667
  expect total_of(1e-300, -0.0) == 0
  expect total_of(999_999_999.0, 1.0) == 1_000_000_000
}

test "half a millionth goes to the even side" {
  expect total_of(0.0000005, 0.0) == 0 and total_of(0.0, 0.0000015) == 0.000002
  expect total_of(0.0078125, 0.0) == 0.007812 and total_of(0.0, 0.0234375) == 0.023438
}

test "a whole number of millionths is kept exactly, however large" (drawn: u64) {
  most = 1_000_000_000_000_000
  offset = Int(drawn % u64(most))
  millionths = each(offset, most - offset)
  expect total_of(F64(millionths) / 1e6, 0.0) == Failures.units(millionths)
}

// A whole number of these, up to half a billion riders, is exactly a float.
const ticks_per_rider = 1 << 24

// How far an answer is moved, in thousandths of a millionth, rounded up. It's worked out in whole
// numbers, since floats would hide their own error.
fn rounding_error(rental_ticks: Int, return_ticks: Int) -> i128 {
  tick = 1.0 / F64(ticks_per_rider)
  total = total_of(F64(rental_ticks) * tick, F64(return_ticks) * tick) else panic("it's usable")
  error = i128(total.units) * ticks_per_rider - i128(rental_ticks + return_ticks) * 1_000_000
  (max(error, -error) * 1000 + ticks_per_rider - 1) / ticks_per_rider
}

test "floats can move a large answer by more than half a millionth" {
  expect rounding_error(7_017_612_399_126_365, 8_194_519_215_839_394) == 623
}

test "no answer moves by over 0.625 millionths, so six can't make up a saving" (a: u64, b: u64) {
  most = 500_000_000 * ticks_per_rider
  (rentals, returns) = (Int(a % u64(most)), Int(b % u64(most)))
  expect rounding_error(each(rentals, most - rentals), each(returns, most - returns)) <= 625
}

test "a bad number is refused, even if the other would hide it" {
  bad = each(-0.5, 0.0 / 0.0, F64.infinity(), -F64.infinity(), 1e9)
  expect total_of(bad, 1.0) is none and total_of(1.0, bad) is none
}

test "each question is asked once" with Demand = Echo {} {
  var answers = Answers.new()
  for _ in 0..2 {
    expect answers.failures(1, plaza) == 110.4
    expect answers.failures(2, plaza) == 210.4
    expect answers.failures(1, Station { ..plaza, docks: 11 }) == 111.4
    expect answers.failures(1, Station { ..plaza, bikes: 5 }) == 110.5
  }

  expect Demand.estimate.calls.size == 4
}

test "a bad answer is reported with its question" with Demand = Echo {} {
  estimate = Estimate { failed_rentals: 2.5, failed_returns: -1.0 }
  Demand.estimate.answer_next(estimate)
  var answers = Answers.new()
  expect answers.failures(7, plaza) fails BadEstimate { station: 7, docks: 10, bikes: 4, .. }
}
