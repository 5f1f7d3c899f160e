// Each step is the best job on offer, in random cities.

import random
import /docks { plan, plan_with_terms }
import /src/demand { Demand, Need, Shortages, SquaredShortages }
import /src/station { Station }
import /src/terms { Terms }
import ./support/models { Arbitrary }
import ./support/random_cities {
  cities_per_seed, default_terms, docks_for, random_city, random_stations, random_terms,
}
import ./support/step_check { check_every_step }

test "for any model, each step is the best on offer, until none helps" (seed: u32) {
  var rng = random.new(seed)
  for _ in 0..cities_per_seed {
    stations = random_stations(edit rng, 2 + rng.below(6))
    with Demand = Arbitrary.new(edit rng, stations.size) {
      budget = u32(rng.below(6))
      check_every_step(stations, budget, default_terms, plan(stations, budget))
    }
  }
}

test "on any terms, each step is the best on offer, until none helps" (seed: u32) {
  var rng = random.new(seed)
  for _ in 0..3 {
    terms = random_terms(edit rng)
    stations = random_stations(edit rng, 2 + rng.below(8), docks_for(terms))
    budget = u32(rng.below(10 * terms.module_size))
    with Demand = Arbitrary.new(edit rng, stations.size, docks_for(terms)) {
      check_every_step(stations, budget, terms, plan_with_terms(stations, budget, terms))
    }
  }
}

// A shapeless model seldom leads to a second job at a site. With lasting shortages, the best job on
// offer is often at open sites that rank behind several closed ones.
test "each step is the best on offer when a roomy city runs out of sites" (seed: u32) {
  var rng = random.new(seed)
  terms = Terms { module_size: u32(1 + rng.below(3)), most_sites: u32(2 + rng.below(4)) }
  (drawn, needs) = random_city(edit rng, 9, docks_for(terms))
  stations = drawn.map(station => Station { ..station, min_docks: 0 })
  with Demand = SquaredShortages { needs } {
    check_every_step(stations, 99, terms, plan_with_terms(stations, 99, terms))
  }
}

test "each step is the best on offer when most jobs tie" (seed: u32) {
  var rng = random.new(seed)
  terms = Terms { ..random_terms(edit rng), least_saving: 1 }
  most_docks = docks_for(terms)

  // Stations that are full or empty make for exchanges among three.
  stations = random_stations(edit rng, 3 + rng.below(7), most_docks)
    .map(station => Station { ..station, bikes: station.docks * u32(rng.below(2)) })
  kinds = [Need {}, Need { bikes: most_docks }, Need { empty_docks: most_docks }]
  with Demand = Shortages { needs: stations.map(_ => kinds[rng.below(3)]) } {
    check_every_step(stations, 99, terms, plan_with_terms(stations, 99, terms))
  }
}

test "a smaller budget gives the start of the same list, and the saving that was shown for it" (
  seed: u32,
) {
  var rng = random.new(seed)
  terms = each(default_terms, random_terms(edit rng))
  stations = random_stations(edit rng, 12, docks_for(terms))
  with Demand = Arbitrary.new(edit rng, stations.size, docks_for(terms)) {
    whole = plan_with_terms(stations, 99, terms)
    for budget, shown in whole.saving_by_docks_moved {
      part = plan_with_terms(stations, u32(budget), terms)
      expect part.steps == whole.steps[..part.steps.size]
      expect part.failures_before - part.failures_after == shown
    }
  }
}
