// Draws stations, needs and terms from a seed.

import random
import /src/demand { Failures, Need }
import /src/station { Station }
import /src/terms { Terms }

pub const few_docks = 5
pub const cities_per_seed = 10

// The searches count failures in millionths of a rider.
pub const one_rider = 1_000_000

// These are spelled out, so that a change to the library's defaults is noticed.
pub const default_terms = Terms { module_size: 1, most_sites: none, least_saving: 0.000004 }

pub fn random_stations(
  edit rng: random.Rng,
  count: Int,
  most_docks: Int = few_docks,
) -> List<Station> {
  List.filled_by(count, _ => {
    [min_docks, docks, max_docks] =
      List.filled_by(3, _ => u32(rng.below(most_docks + 1))).sorted() else panic("three were drawn")
    Station { docks, bikes: u32(rng.below(docks + 1)), min_docks, max_docks }
  })
}

// Stations that may all grow to `most_docks`, and a need for each.
pub fn random_city(
  edit rng: random.Rng,
  count: Int,
  most_docks: Int,
) -> (List<Station>, List<Need>) {
  stations = random_stations(edit rng, count, most_docks)
    .map(station => Station { ..station, max_docks: u32(most_docks) })
  needs =
    stations.map(_ => Need { bikes: rng.below(most_docks), empty_docks: rng.below(most_docks) })
  (stations, needs)
}

// Half of them have modules of one, and most of the others have small ones.
pub fn random_terms(edit rng: random.Rng) -> Terms {
  Terms {
    module_size: u32(if rng.below(2) == 0 { 1 } else { 2 + rng.below([2, 11][rng.below(2)]) }),
    most_sites: if rng.below(4) == 0 { none } else { u32(rng.below(8)) },
    least_saving: Failures.units([4, 5, 333_333, 2 * one_rider][rng.below(4)]),
  }
}

// Enough for a station to take a few modules.
pub fn docks_for(terms: Terms) -> Int { 4 * terms.module_size + 1 }
