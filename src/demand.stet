// Asks the caller's demand model, and turns its answers into exact numbers.

import ./rules { is_usable, millionths_in }
import ./station { Station }

// The caller's model of demand.
pub port Demand {
  // How many riders the station at this position in the list would turn away, with these docks and
  // starting bikes. It's only asked about numbers that the station's site allows.
  estimate(station: Size, docks: u32, bikes: u32) readonly -> Estimate
}

// The riders that a station is expected to turn away. Neither number may be negative.
pub data Estimate {
  // Riders who find no bike.
  failed_rentals: F64,
  // Riders who find no empty dock.
  failed_returns: F64,
}

// Failed rentals plus failed returns, to a millionth. Sums of these are exact, so a circle of
// exchanges can never seem to gain something, as it could with floats.
pub type Failures = Decimal(6)

// Up to this, adding and scaling the floats errs by under an eighth of a millionth. Rounding adds
// up to half of one, and the least saving that's listed has to allow for both.
const max_estimate = 1_000_000_000.0

// The same limit, once an answer is rounded.
pub const max_failures: Failures = 1_000_000_000

// The model gave an answer that can't be a number of riders.
pub data BadEstimate { station: Size, docks: u32, bikes: u32, estimate: Estimate }

pub BadEstimate is Shown {
  fn text(self) -> Text {
    "for station {@station} with {@docks} docks and {@bikes} bikes, the model gave "
      + "{@estimate.failed_rentals} failed rentals and {@estimate.failed_returns} failed returns, "
      + "but each must be at least 0, and their sum at most {max_estimate}"
  }
}

fn Estimate.total(self) -> Failures? {
  claim result?.units == millionths_in(self)

  // The prover knows no bound this close on rounding.
  tested claim if result is some(failures) {
    (F64(failures.units) - (@failed_rentals + @failed_returns) * 1e6).abs() <= 0.5
  }

  total = @failed_rentals + @failed_returns

  // A NaN fails each of these comparisons.
  if not (@failed_rentals >= 0.0 and @failed_returns >= 0.0 and total <= max_estimate) {
    return none
  }

  // `Failures.from_float` goes by a float's printed digits, which a proof can't follow.
  Failures.units(try (total * 1e6).round_half_even().to_int())
}

// A station's index, docks and bikes.
pub type Question = (Size, u32, u32)

// A model as a table.
pub type Model = Map<Question, Failures>

// The caller has answered each question just as this table would.
pub spec fn is_answered_by(model: Model) -> Bool {
  every Demand.estimate(index, docks, bikes) returned estimate {
    model.get((index, docks, bikes))?.units == millionths_in(estimate)
  }
}

pub spec fn are_all_answers_usable() -> Bool {
  every Demand.estimate(_, _, _) returned estimate { is_usable(estimate) }
}

// The caller gave this answer to this question, and it isn't usable.
pub spec fn is_to_blame(bad: BadEstimate) -> Bool {
  any Demand.estimate(index, docks, bikes) returned estimate {
    (index, docks, bikes) == (bad.station, bad.docks, bad.bikes)
      and identical(estimate, bad.estimate)
      and not is_usable(estimate)
  }
}

// What the model has said so far. A model is slow, so no question is put to it twice. That also
// keeps a plan consistent when the model samples, and wouldn't repeat an answer exactly.
pub type Answers { known: Model }
  claim every _, failures in @known { 0 <= failures <= max_failures }

pub spec fn Answers.agree_with(self, model: Model) -> Bool {
  every question, failures in @known { model.get(question) == failures }
}

pub spec fn Answers.model(self) -> Model { @known }

pub spec fn Answers.has(self, question: Question) -> Bool { @known.has(question) }

pub spec fn Answers.has_every_answer(self) -> Bool {
  is_answered_by(@known)
    and every Demand.estimate(index, docks, bikes) returned _ { @has((index, docks, bikes)) }
}

pub spec fn Answers.has_answers_of(self, earlier: Answers) -> Bool {
  every question: Question {
    if earlier.has(question) { @known.get(question) == earlier.known.get(question) }
  }
}

pub fn Answers.new() -> Answers { Answers { known: Map() } }

pub fn Answers.failures(edit self, index: Size, station: Station) -> Failures {
  claim before Demand.estimate(asked, docks, bikes) {
    (asked, docks, bikes) == (index, station.docks, station.bikes)
      and not (old self).has((asked, docks, bikes))
      and Demand.estimate never called
  }

  claim succeeds == are_all_answers_usable()
  claim if fails BadEstimate(bad) { is_to_blame(bad) }
  claim if succeeds { 0 <= result <= max_failures }
  claim if succeeds { @has_every_answer() and @has_answers_of(old self) }
  claim every model: Model {
    if succeeds and is_answered_by(model) and (old self).agree_with(model) {
      @agree_with(model) and model.get((index, station.docks, station.bikes)) == result
    }
  }

  Station { docks, bikes, .. } = station
  if @known.get((index, docks, bikes)) is some(failures) { return failures }

  estimate = Demand.estimate(index, docks, bikes)
  failures = estimate.total() else fail BadEstimate { station: index, docks, bikes, estimate }
  @known[(index, docks, bikes)] = failures
  failures
}
