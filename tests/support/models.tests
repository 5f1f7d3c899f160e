// Models that are drawn from a seed, and what the model in use says of a layout.

import random
import /src/demand { Demand, Estimate }
import /src/station { Station }
import ./random_cities { few_docks, one_rider }

// A model with no shape at all, whose answers are listed by station, docks and bikes.
pub data Arbitrary { failures: List<List<List<Int>>> }

pub fn Arbitrary.new(edit rng: random.Rng, count: Int, most_docks: Int = few_docks) -> Arbitrary {
  spread = 2 + rng.below(30)  // A small spread makes for many ties.

  // The finest answers put savings on both sides of the least one.
  unit = [1, 2, 333_333, one_rider][rng.below(4)]
  Arbitrary {
    failures: List.filled_by(count, _ => {
      List.filled_by(
        most_docks + 1,
        docks => List.filled_by(docks + 1, _ => unit * rng.below(spread)),
      )
    }),
  }
}

pub Arbitrary is Demand {
  fn estimate(self, index: Size, docks: u32, bikes: u32) -> Estimate {
    riders = F64(@failures[index][docks][bikes]) / F64(one_rider)
    Estimate { failed_rentals: riders * 0.3, failed_returns: riders * 0.7 }
  }
}

// A model that plays one day's riders through each station.
pub type Rider = rents | returns
pub data Replay { days: List<List<Rider>> }

pub fn Replay.new(edit rng: random.Rng, count: Int) -> Replay {
  var days = List.filled(count, List<Rider>())
  for edit day in days {
    for _ in 0..4 {
      day.grow_by(rng.below(5), if rng.below(2) == 0 { :rents } else { :returns })
    }
  }

  Replay { days }
}

pub Replay is Demand {
  fn estimate(self, index: Size, docks: u32, bikes: u32) -> Estimate {
    var parked = bikes, estimate = Estimate { failed_rentals: 0.0, failed_returns: 0.0 }
    for rider in @days[index] {
      match rider {
        :rents if parked == 0 => estimate.failed_rentals += 1.0
        :rents => parked -= 1
        :returns if parked == docks => estimate.failed_returns += 1.0
        :returns => parked += 1
      }
    }

    estimate
  }
}

// A model that averages the same few days for every question, and weights the failed returns.
pub data Season { days: List<Replay>, return_weight: F64 }

pub Season is Demand {
  fn estimate(self, index: Size, docks: u32, bikes: u32) -> Estimate {
    var mean = Estimate { failed_rentals: 0.0, failed_returns: 0.0 }
    for day in @days {
      estimate = day.estimate(index, docks, bikes)
      mean.failed_rentals += estimate.failed_rentals / F64(@days.size)
      mean.failed_returns += estimate.failed_returns * @return_weight / F64(@days.size)
    }

    mean
  }
}

pub fn failures_at(index: Size, docks: Int, bikes: Int) -> Int {
  estimate = Demand.estimate(index, u32(docks), u32(bikes))
  riders = estimate.failed_rentals + estimate.failed_returns
  (riders * F64(one_rider)).round().to_int() else panic("these models are small")
}

pub fn failures(stations: [Station]) -> Int {
  var total = 0
  for index, station in stations { total += failures_at(index, station.docks, station.bikes) }
  total
}
