// What the model says of one station, as it is and after each change that it could take.

import ./demand {
  Answers, BadEstimate, Demand, Failures, Model, are_all_answers_usable, is_answered_by,
  is_to_blame, max_failures,
}
import ./rules { Stock, failures_at, is_within_one_change }
import ./station { Change, ModuleSize, Station, change_count }

pub type Outlook {
  pub readonly index: Size,
  // The station as it was given, and as it is now.
  pub readonly start: Station,
  pub readonly station: Station,
  pub readonly module_size: ModuleSize,
  pub readonly failures: Failures,
  // The `saving` of each Change that a module of this size allows, by its position.
  pub readonly savings: List<Failures?>,
}
  claim @station.flaw() is none
  claim @station.min_docks == @start.min_docks and @station.max_docks == @start.max_docks
  claim @failures >= 0
  claim @savings.size == change_count(@module_size)
  claim every quote in @savings {
    if quote is some(saving) { -max_failures <= saving <= max_failures }
  }
  claim every change: Change {
    (@saving(change) is none)
      == (would_reverse(change, @start, @station) or @station.after(change, @module_size) is none)
  }

pub spec fn Outlook.agrees_with(self, model: Model) -> Bool {
  @failures.units == failures_at(model, @index, @station.docks, @station.bikes)
    and every change: Change {
      if @saving(change) is some(saving) {
        saving.units == modeled_saving(model, @index, @station, change, @module_size)
      }
    }
}

pub spec fn modeled_saving(
  model: Model,
  index: Int,
  station: Station,
  change: Change,
  module_size: ModuleSize,
) -> Int {
  failures_at(model, index, station.docks, station.bikes) - failures_at(
    model,
    index,
    station.docks + change.docks(module_size),
    station.bikes + change.bikes(),
  )
}

pub fn Outlook.new(
  index: Size,
  start: Station,
  station: Station,
  module_size: ModuleSize,
  edit answers: Answers,
) -> Outlook {
  proved require station.flaw() is none
  proved require station.min_docks == start.min_docks and station.max_docks == start.max_docks
  claim before Demand.estimate(asked, docks, bikes) {
    asked == index
      and station.min_docks <= docks <= station.max_docks
      and bikes <= docks
      and is_within_one_change(
        Stock { docks: station.docks, bikes: station.bikes },
        docks,
        bikes,
        module_size,
      )
      and not (old answers).has((asked, docks, bikes))
      and Demand.estimate(asked, docks, bikes) never called
  }

  claim succeeds == are_all_answers_usable()
  claim if fails BadEstimate(bad) { is_to_blame(bad) }
  claim if succeeds { result.start == start }
  claim if succeeds {
    result.index == index and result.station == station and result.module_size == module_size
  }

  claim if succeeds {
    answers.has_every_answer() and answers.has_answers_of(old answers)
  }

  claim every model: Model {
    if succeeds and is_answered_by(model) and (old answers).agree_with(model) {
      answers.agree_with(model) and result.agrees_with(model)
    }
  }

  failures = answers.failures(index, station)
  var savings = List<Failures?>()
  for done in 0..change_count(module_size) {
    invariant answers.has_every_answer() and answers.has_answers_of(old answers)
    invariant savings.size == done

    // Each saving so far is the model's own, for the change at that position.
    invariant every model: Model {
      if is_answered_by(model) and (old answers).agree_with(model) {
        answers.agree_with(model)
          and failures.units == failures_at(model, index, station.docks, station.bikes)
          and every at, quote in savings {
            if quote is some(saving) {
              saving.units == modeled_saving(model, index, station, Change.at(at), module_size)
            }
          }
      }
    }

    change = Change.at(done)
    is_reversal = would_reverse(change, start, station)
    savings.push(match station.after(change, module_size) {
      some(changed) => {
        // The model is asked about every change that fits the site, on offer or not. Dropping a
        // reversal before it's priced would change the questions that a caller sees.
        saving = failures - answers.failures(index, changed)
        if is_reversal { none } else { saving }
      }
      none => none
    })
  }

  Outlook { index, start, station, module_size, failures, savings }
}

// How many failures a change would save here. It's negative if the change would hurt, and none if
// the station can't take it or it would reverse an earlier one.
pub fn Outlook.saving(self, change: Change) -> Failures? { try @savings.get(change.position()) }

// A station that has taken docks never gives any, and one that has given docks never takes any. So
// its docks show which it has done.
pub fn would_reverse(change: Change, start: Station, now: Station) -> Bool {
  match change {
    :lose_bike | :gain_bike => false
    :lose_module(_) => now.docks > start.docks
    :gain_module(_) => now.docks < start.docks
  }
}

// How many docks could have moved in this change's direction, at the start.
pub fn Outlook.leeway(self, change: Change) -> Int {
  match change {
    :lose_bike | :gain_bike => 0
    :lose_module(_) => @start.spare()
    :gain_module(_) => @start.room()
  }
}
