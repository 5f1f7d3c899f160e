// Each step is the best job on offer.

part of rules

// A rival that saves these millionths should have been listed in place of what was chosen, which is
// none where the list ends. A bike that helps beats any dock. Otherwise the larger saving wins.
pub spec fn beats(
  rival: Exchange,
  millionths: Int,
  chosen: Offer?,
  stations: [Station],
  terms: Terms,
  may_move_a_module: Bool,
) -> Bool {
  is_bike = rival is :bike(_, _)
  if not helps(millionths, terms) or not (is_bike or may_move_a_module) { return false }
  offer = chosen else return true
  if is_bike != (offer.exchange is :bike(_, _)) { return is_bike }
  if millionths != offer.saving.units { return millionths > offer.saving.units }
  wins_tie(rival, offer.exchange, stations)
}

// A tie goes to fewer stops, then to fewer bikes, then to the giver that had most docks to spare at
// the start, and then to the taker that had most room.
pub spec fn wins_tie(a: Exchange, b: Exchange, stations: [Station]) -> Bool {
  if has_three_stops(a) != has_three_stops(b) { return has_three_stops(b) }
  if bikes_in(a) != bikes_in(b) { return bikes_in(a) < bikes_in(b) }
  if givers_spare(a, stations) != givers_spare(b, stations) {
    return givers_spare(a, stations) > givers_spare(b, stations)
  }

  takers_room(a, stations) > takers_room(b, stations)
}

pub spec fn givers_spare(exchange: Exchange, stations: [Station]) -> Int {
  index = giver_in(exchange) else return 0
  giver = stations.get(index) else return 0
  giver.docks - giver.min_docks
}

pub spec fn takers_room(exchange: Exchange, stations: [Station]) -> Int {
  index = taker_in(exchange) else return 0
  taker = stations.get(index) else return 0
  taker.max_docks - taker.docks
}

// Of all the exchanges that the terms allow, that reverse no earlier one and that would leave the
// stations within their limits, none beats this choice.
pub spec fn is_best_choice(
  model: Model,
  stations: [Station],
  layout: [Stock],
  opened: [Size],
  chosen: Offer?,
  terms: Terms,
  may_move_a_module: Bool,
) -> Bool {
  opaque

  every rival: Exchange {
    if terms_allow(rival, terms, opened)
        and not reverses(rival, layout, stations)
        and is_within_limits(after_exchange(layout, rival), stations) {
      not beats(rival, saving_of(model, layout, rival), chosen, stations, terms, may_move_a_module)
    }
  }
}

// The same, once these steps are done and have used their part of the budget and of the sites.
pub spec fn is_best_after(
  model: Model,
  stations: [Station],
  dock_budget: u32,
  terms: Terms,
  done: [Step],
  chosen: Offer?,
) -> Bool {
  is_best_choice(
    model,
    stations,
    after_jobs(stations, jobs_of(done)),
    opened_by(jobs_of(done)),
    chosen,
    terms,
    docks_moved_by(done) + terms.module_size <= dock_budget,
  )
}

pub spec fn has_best_steps(
  model: Model,
  stations: [Station],
  dock_budget: u32,
  terms: Terms,
  steps: [Step],
) -> Bool {
  every at, step in steps {
    chosen = Offer { exchange: step.exchange, saving: step.saving }
    is_best_after(model, stations, dock_budget, terms, steps[..at], chosen)
  }
}
