// The savings that a plan shows are the model's.

part of rules

pub spec fn saving_of(model: Model, layout: [Stock], exchange: Exchange) -> Int {
  failures_in(model, layout) - failures_in(model, after_exchange(layout, exchange))
}

pub spec fn saved_by(model: Model, stations: [Station], steps: [Step]) -> Int {
  failures_in(model, layout_of(stations)) - failures_in(model, after_jobs(stations, jobs_of(steps)))
}

pub spec fn helps(millionths: Int, terms: Terms) -> Bool { millionths >= terms.least_saving.units }

// Each step lowers the model's failures, by just the amounts that are listed beside it.
pub spec fn saves_as_listed(
  model: Model,
  stations: [Station],
  terms: Terms,
  steps: [Step],
) -> Bool {
  every at, step in steps {
    helps(step.saving.units, terms)
      and saved_by(model, stations, steps[..at + 1]) == step.total_saving.units
      and saved_by(model, stations, steps[..at]) == step.total_saving.units - step.saving.units
  }
}

// Item n is the running total at the last point in the list where at most n docks have moved.
pub spec fn is_curve_of(curve: [Failures], steps: [Step]) -> Bool {
  curve.size == docks_moved_by(steps) + 1 and every done in 0..=steps.size {
    moved = docks_moved_by(steps[..done])
    more = if done == steps.size { 1 } else { docks_in(steps[done].exchange) }
    every docks in moved..moved + more {
      curve.get(docks) == (steps[..done].last()?.total_saving else 0)
    }
  }
}
