// What the model is asked, and when.

import random
import /docks { plan_with_terms }
import /src/demand { Demand }
import /src/station { Station }
import ./support/crew { carry_out }
import ./support/models { Arbitrary }
import ./support/random_cities { default_terms, docks_for, random_stations, random_terms }

// The questions that it takes to price every exchange from this layout.
fn questions_about(stations: [Station], module_size: Int) -> Set<(Int, Int, Int)> {
  var changes: List<(Int, Int)> = [(0, 0), (0, 1), (0, -1)]
  for load in 0..=module_size { changes += [(module_size, load), (-module_size, -load)] }

  var questions = Set<(Int, Int, Int)>()
  for index, station in stations {
    for (more_docks, more_bikes) in changes {
      docks = station.docks + more_docks
      bikes = station.bikes + more_bikes
      if station.min_docks <= docks <= station.max_docks and 0 <= bikes <= docks {
        questions.add((index, docks, bikes))
      }
    }
  }

  questions
}

test "the model is asked just what each new layout needs, once and in turn" (seed: u32) {
  var rng = random.new(seed)
  terms = each(default_terms, random_terms(edit rng))
  var now = random_stations(edit rng, 12, docks_for(terms))
  with Demand = Arbitrary.new(edit rng, now.size, docks_for(terms)) {
    steps = plan_with_terms(now, 99, terms).steps
    asked = Demand.estimate.calls.map(
      call => (Int(call.args.station), Int(call.args.docks), Int(call.args.bikes))
    )

    var needed = questions_about(now, terms.module_size)
    for step in steps {
      expect Set.of(asked.first_items(needed.size)) == needed
      now = carry_out(now, step.exchange) else panic("a listed exchange can be done")
      needed.add_all(questions_about(now, terms.module_size))
    }

    expect Set.of(asked) == needed and asked.size == needed.size
  }
}
