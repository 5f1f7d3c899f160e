//! Checks how the library's errors reach Rust, and that an unruly model can't hang a call.
mod common;

use common::{asked_once, random_city, Random, HALF_FULL};
use std::cell::RefCell;
use stet_docks::{plan, plan_with_terms, stet::Error, BadPlan, BadTerm, Exchange};
use stet_docks::{PlanFailure, PlanWithTermsFailure, Station, Terms};

#[test]
fn a_bad_term_is_named() {
    let terms = Terms { module_size: 13, ..Terms::default() };
    let error = plan_with_terms(&[HALF_FULL], 1, &terms, &random_city(1).1).unwrap_err();
    assert!(matches!(error, Error::Failed(PlanWithTermsFailure::BadTerm(BadTerm::ModuleSize))));
}

#[test]
fn a_station_outside_its_limits_is_named() {
    let stations = [HALF_FULL, Station { docks: 21, ..HALF_FULL }];
    let error = plan(&stations, 1, &random_city(2).1).unwrap_err();
    assert!(matches!(error, Error::Failed(PlanFailure::BadStation(_))));
    assert_eq!(error.to_string(), "station 1 has more docks than its site's maximum");
}

#[test]
fn an_answer_that_is_not_a_number_is_refused() {
    let error = plan(&[HALF_FULL], 1, &asked_once(|_, _, _| f64::NAN)).unwrap_err();
    assert!(matches!(error, Error::Failed(PlanFailure::BadEstimate(_))));
    assert_eq!(
        error.to_string(),
        "for station 0 with 10 docks and 5 bikes, the model gave NaN failed rentals and 0 failed \
         returns, but each must be at least 0, and their sum at most 1000000000"
    );
}

#[test]
fn the_models_own_error_comes_back() {
    let Err(Error::Call(error)) = plan(&[HALF_FULL; 3], 1, &random_city(2).1) else {
        panic!("the call should have been aborted");
    };
    assert_eq!(error.cause.unwrap().to_string(), "no demand data for station 2");
}

#[test]
fn a_plan_may_be_cut_short_but_not_given_steps_that_cannot_be_done() {
    let (stations, model) = random_city(20);
    let mut plan = plan(&stations, u32::MAX, &model).unwrap();
    assert_eq!(plan.starting_stations, stations);

    plan.steps.truncate(5);
    assert_eq!(plan.sheet().unwrap().iter().map(|line| line.times).sum::<usize>(), 5);

    plan.steps = vec![plan.steps[0].clone(); 99];
    assert_eq!(plan.sheet().unwrap_err().to_string(), "the plan's steps can't be done");
}

#[test]
fn an_overloaded_module_is_a_bad_plan_and_one_out_of_range_is_a_bad_call() {
    let stations =
        [(4, 2), (2, 0)].map(|(docks, bikes)| Station { docks, bikes, min_docks: 2, max_docks: 4 });
    let model =
        asked_once(|index, docks, bikes| [0, 4u32][index].saturating_sub(docks - bikes).into());
    let terms = Terms { module_size: 2, ..Terms::default() };
    let mut plan = plan_with_terms(&stations, 2, &terms, &model).unwrap();
    let mut error_with = |docks, bikes| {
        plan.steps[0].exchange = Exchange::Module { from: 0, to: 1, docks, bikes };
        plan.sheet().unwrap_err()
    };

    assert!(matches!(error_with(2, 12), Error::Failed(BadPlan {})));
    for (docks, bikes, named) in [(2, 13, "13"), (13, 0, "13"), (0, 0, "0")] {
        let Error::Call(error) = error_with(docks, bikes) else {
            panic!("the binding should have refused {docks} docks with {bikes} bikes");
        };
        let message = error.to_string();
        assert!(
            message.split(|c: char| !c.is_alphanumeric()).any(|word| word == named),
            "{message}"
        );
    }
}

#[test]
fn planning_ends_even_if_the_model_answers_at_random() {
    let random = RefCell::new(Random(7));
    let model = asked_once(|_, _, _| f64::from(random.borrow_mut().below(1000)));
    let plan = plan(&[HALF_FULL; 50], u32::MAX, &model).unwrap();
    assert!(plan.failures_after < plan.failures_before);
}
