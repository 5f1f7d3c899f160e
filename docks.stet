// Plans which of a bike share's docks and morning bikes to move, so that fewer riders are turned
// away.

// The claims below say nothing of a call that panics. `must not panic` is out of reach, since a
// proof can't rule out SortedMap's panic at 2^48 entries.
must only panic explicitly

import ./src/demand {
  BadEstimate, Demand, Failures, Model, are_all_answers_usable, is_answered_by, is_to_blame,
}
import ./src/exchange { Exchange }
import ./src/network { Network }
import ./src/rules {
  after_jobs, bad_term_in, can_be_done, docks_moved_by, failures_in, has_best_steps,
  has_same_limits, is_best_after, is_curve_of, is_first_flaw, is_safe_order, is_tally_of,
  is_within_limits, jobs_of, jobs_on, keeps_to_allowed_sites, keeps_totals_and_limits,
  keeps_totals_and_limits_midway, layout_of, moves_docks_one_way, moves_whole_modules, opened_by,
  saves_as_listed, site_allows,
}
import ./src/sheet { Line, is_safe_as_listed, lines_for }
import ./src/station { Flaw, Station }
import ./src/terms { BadTerm, Terms }
import ./src/work_list { WorkList }

// The claims on `plan_with_terms` cover every question that the library asks.
claim never uses Demand.estimate except [plan_with_terms]

// One job of the work list.
pub data Step {
  exchange: Exchange,
  // The failures that this exchange saves, once those before it are done.
  saving: Failures,
  // The failures that it saves together with those before it.
  total_saving: Failures,
}

// A station where docks are added or removed, so that it needs a permit and a crew.
pub data OpenedSite { station: Size, docks_before: u32, docks_after: u32 }

pub data Plan {
  // The exchanges, in the order in which to do them. It's safe to stop after any one.
  steps: List<Step>,
  // Item n is the total saving with a budget of n docks, so item 0 is what bikes alone achieve. It
  // ends at the number of docks that the plan moves, and items between whole modules repeat.
  saving_by_docks_moved: List<Failures>,
  // In the order in which they're opened, with a job's giver before its taker.
  opened_sites: List<OpenedSite>,
  // The stations as they were given, before the first step.
  starting_stations: List<Station>,
  // The stations after the last step.
  stations: List<Station>,
  failures_before: Failures,
  failures_after: Failures,
}

// A station breaks its limits before anything has moved.
pub data BadStation { station: Size, flaw: Flaw }

BadStation is Shown {
  fn text(self) -> Text { "station {@station} {@flaw.description}" }
}

// The stations' failures add up to more than `Failures` holds, which is about nine trillion.
pub data TooManyFailures {}

TooManyFailures is Shown {
  fn text(self) -> Text {
    "the model's estimates add up to more failures than can be counted"
  }
}

// Lists the exchanges that cut the modeled failures, moving at most `dock_budget` docks.
//
// Each step moves the bike that saves most or, if no bike alone would help, the dock that saves
// most. No station both gives and takes docks. The list ends when no exchange within the budget
// would help.
export fn plan(stations: [Station], dock_budget: u32) -> Plan
    fails BadStation | BadEstimate | TooManyFailures {
  // It's just one call of `plan_with_terms`, so the claims on that hold here too.
  claim terminates
  claim plan_with_terms.calls.size == 1
  claim before plan_with_terms(given, budget, terms) {
    given == stations
      and budget == dock_budget
      and terms == Terms { module_size: 1, most_sites: none, least_saving: 0.000004 }
  }

  claim if succeeds { last plan_with_terms returned planned and planned == result }
  claim if fails BadStation(bad) { is_first_flaw(stations, bad.station, bad.flaw) }
  claim if fails BadEstimate(bad) { is_to_blame(bad) }
  claim (fails TooManyFailures) == (plan_with_terms failed TooManyFailures(_))

  plan_with_terms(stations, dock_budget, Terms {}) catch BadTerm(_) {
    prove false  // This rules out the panic.
    panic("the default terms are in range")
  }
}

// The same as `plan`, on the city's own terms. Docks move in whole modules, a job that would open
// too many sites is passed over, and so is one that saves too little. Each step is the best on
// offer, but a better layout may exist.
export fn plan_with_terms(stations: [Station], dock_budget: u32, terms: Terms) -> Plan
    fails BadTerm | BadStation | BadEstimate | TooManyFailures {
  claim terminates

  // Refusals. A bad term is named before anything else is looked at.
  claim (fails BadTerm) == (bad_term_in(terms) is not none)
  claim if fails BadTerm(bad) { bad_term_in(terms) == bad and Demand.estimate never called }

  // Next comes the first bad station, before the model is asked anything.
  claim (fails BadStation)
    == (bad_term_in(terms) is none and not is_within_limits(layout_of(stations), stations))
  claim if fails BadStation(bad) {
    Demand.estimate never called and is_first_flaw(stations, bad.station, bad.flaw)
  }

  // An unusable answer is never let through, and the model is never blamed for one that it didn't
  // give.
  claim (fails BadEstimate) == not are_all_answers_usable()
  claim if fails BadEstimate(bad) { is_to_blame(bad) }

  // A total that fits is never refused. One that doesn't can't be `failures_before`, below.
  claim every model: Model {
    if (fails TooManyFailures) and is_answered_by(model) {
      failures_in(model, layout_of(stations)) > Int.max_value()
    }
  }

  // Questions. The model is only asked about numbers that a site allows, and nothing twice.
  claim before Demand.estimate(index, docks, bikes) { site_allows(stations, index, docks, bikes) }

  claim before Demand.estimate(index, docks, bikes) {
    Demand.estimate(index, docks, bikes) never called
  }

  // After one survey of the city, it's only asked by `carry_out`, which is called once for each
  // step and only asks about that exchange's stations.
  claim never uses Demand except [Network.new, Network.carry_out]
  claim before Network.new(_, _) { Network.new never called and Network.carry_out never called }
  claim before Network.new(given, given_terms) { given == stations and given_terms == terms }
  claim if succeeds { Network.carry_out.calls.size == result.steps.size }

  // Totals and limits. They're kept after every trip, so `Plan.sheet` never refuses this plan, even
  // if it's cut short.
  claim if succeeds { keeps_totals_and_limits(stations, result.steps) }
  claim if succeeds { keeps_totals_and_limits_midway(stations, result.steps) }
  claim if succeeds {
    every done in 0..=result.steps.size { can_be_done(stations, jobs_of(result.steps[..done])) }
  }

  // The budget and the terms. They're kept wherever the crew stops.
  claim if succeeds { docks_moved_by(result.steps) <= dock_budget }
  claim if succeeds {
    moves_whole_modules(stations, result.steps, terms.module_size)
  }

  claim if succeeds { keeps_to_allowed_sites(stations, result.steps, terms) }

  // One-way docks. No station both gains and loses docks, so no site is opened for nothing.
  claim if succeeds { moves_docks_one_way(jobs_of(result.steps)) }
  claim if succeeds {
    every site in result.opened_sites { site.docks_after != site.docks_before }
  }

  // The plan's stations. They start as they were given, and end as the steps leave them.
  claim if succeeds { result.starting_stations == stations }
  claim if succeeds {
    layout_of(result.stations) == after_jobs(stations, jobs_of(result.steps))
      and has_same_limits(result.stations, stations)
  }

  // The opened sites. They're just those that the steps open, in order and with their real docks.
  claim if succeeds {
    result.opened_sites.map(site => site.station) == opened_by(jobs_of(result.steps))
  }

  claim if succeeds {
    every site in result.opened_sites {
      stations.get(site.station)?.docks == site.docks_before
        and result.stations.get(site.station)?.docks == site.docks_after
    }
  }

  // The curve. Item n is what the list saves if it's followed as far as n docks allow.
  claim if succeeds { is_curve_of(result.saving_by_docks_moved, result.steps) }

  // Savings. They're right for any model that would have given the answers that the caller gave.
  // There's always such a model, or the claims about one would say nothing.
  claim if succeeds {
    any model: Model { is_answered_by(model) }
  }

  claim every model: Model {
    if succeeds and is_answered_by(model) {
      saves_as_listed(model, stations, terms, result.steps)
        and result.failures_before.units == failures_in(model, layout_of(stations))
        and result.failures_after.units == failures_in(model, layout_of(result.stations))
    }
  }

  // Choice. Each step is the best on offer, and the list doesn't end while one on offer would help.
  claim every model: Model {
    if succeeds and is_answered_by(model) {
      has_best_steps(model, stations, dock_budget, terms, result.steps)
        and is_best_after(model, stations, dock_budget, terms, result.steps, none)
    }
  }

  if terms.flaw() is some(bad) { fail bad }
  for index, station in stations {
    if station.flaw() is some(flaw) { fail BadStation { station: index, flaw } }
  }

  var network = Network.new(stations, terms)
  failures_before = network.failures() else fail TooManyFailures {}

  var list = WorkList.new(stations, dock_budget, terms)
  while network.best_offer(list.may_move_a_module()) is some(offer) {
    decreases Int.max_value() - list.total_saving.units
    invariant list.start == stations and list.dock_budget == dock_budget and list.terms == terms
    invariant list.has_led_to(network)
    invariant network.has_every_answer() and Network.carry_out.calls.size == list.steps.size
    invariant every model: Model {
      if is_answered_by(model) {
        network.agrees_with(model)
          and list.agrees_with(model)
          and failures_before.units == failures_in(model, layout_of(stations))
      }
    }

    proof list.best_offer_is_best_step(network, offer)
    proof network.first_trip_is_safe(offer.exchange)
    proof network.never_reverses(offer.exchange)
    network.carry_out(offer.exchange)
    proof network.keeps_the_limits()

    // The running total never passes the failures at the start, which rules out `push`'s panic.
    prove network.agrees_with(network.model())
    proof network.no_part_exceeds_the_whole(0)
    prove failures_in(network.model(), network.layout()) >= 0
    prove failures_in(network.model(), network.layout())
      == failures_before.units - list.total_saving.units - offer.saving.units
    prove list.total_saving.units + offer.saving.units <= failures_before.units
    list.push(offer)
  }

  proof list.best_offer_is_best_step(network, none)
  proof network.keeps_the_limits()
  finished_plan(list, network, failures_before)
}

fn finished_plan(take list: WorkList, network: Network, failures_before: Failures) -> Plan {
  proved require list.has_led_to(network), failures_before >= 0

  stations = network.stations()
  Plan {
    saving_by_docks_moved: saving_by_docks_moved(list.steps),
    opened_sites: network.opened.map(index => OpenedSite {
      station: index,
      docks_before: list.start[index].docks,
      docks_after: stations[index].docks,
    }),
    starting_stations: list.start,
    stations,
    failures_before,
    failures_after: failures_before - list.total_saving,
    steps: list.steps,
  }
}

// A smaller budget would have ended the list just before the first module that it couldn't pay for.
fn saving_by_docks_moved(steps: [Step]) -> List<Failures> {
  claim is_curve_of(result, steps)

  var savings = List<Failures>(), so_far: Failures = 0
  for done, step in steps {
    invariant is_curve_of(savings + [so_far], steps[..done])

    savings.grow_by(step.exchange.docks_moved(), so_far)
    so_far = step.total_saving
  }

  savings + [so_far]
}

// A plan was changed after it was made, and its steps can't be done from its starting stations.
pub data BadPlan {}

BadPlan is Shown {
  fn text(self) -> Text { "the plan's steps can't be done" }
}

// The plan's jobs as a sheet for the crew, who finish each line before they start the next. Alike
// jobs share a line, which stands where the first of them does. They only take further lines if a
// station would otherwise break its limits on the way.
//
// It's for the steps that the plan has now, from its starting stations, so they may be edited.
export fn Plan.sheet(self) -> List<Line> fails BadPlan {
  spec planned = jobs_of(@steps)

  claim terminates
  claim never uses Demand
  claim succeeds == can_be_done(@starting_stations, planned)

  // It has every job of the plan just once, and no other.
  claim if succeeds { is_permutation(jobs_on(result), planned) }
  claim if succeeds {
    every line in result { line.times > 0 }
  }

  // Wherever the crew stops, every station is within its limits. If it finishes, it leaves the
  // stations as the steps do.
  claim if succeeds {
    is_safe_order(@starting_stations, jobs_on(result))
      and after_jobs(@starting_stations, jobs_on(result)) == after_jobs(@starting_stations, planned)
  }

  // Alike jobs all share one line whenever a crew could follow that sheet.
  claim every tally: List<Line> {
    if succeeds
        and is_tally_of(tally, planned)
        and is_safe_order(@starting_stations, jobs_on(tally)) {
      result == tally
    }
  }

  jobs = @steps.map(step => step.exchange)
  if jobs.any(job => job.is_overloaded()) { fail BadPlan {} }
  if not is_safe_as_listed(jobs, @starting_stations) { fail BadPlan {} }
  lines_for(jobs, @starting_stations)
}
