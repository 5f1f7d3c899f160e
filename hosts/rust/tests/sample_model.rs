//! Checks the sample model in src/lib.rs.
mod common;

use common::{Random, HALF_FULL};
use stet_docks::{plan, stet::Error, Demand, Station};
use summer::{Model, Rates};

#[test]
fn the_sample_model_turns_everyone_away_from_a_station_with_no_docks() {
    let model = Model(vec![Rates { rentals: [1.0, 2.0, 3.0], returns: [4.0, 0.0, 0.0] }]);
    let estimate = model.estimate(0, 0, 0).unwrap();
    assert!((estimate.failed_rentals - 30.0).abs() < 1e-9);
    assert!((estimate.failed_returns - 20.0).abs() < 1e-9);
}

#[test]
fn a_station_that_is_too_busy_for_the_sample_model_gets_no_plan() {
    let steady = |rate| Rates { rentals: [rate; 3], returns: [rate; 3] };
    let model = Model(vec![steady(3.0), steady(30.75)]);
    let error = plan(&[Station { max_docks: 10, ..HALF_FULL }; 2], 0, &model).unwrap_err();
    let Error::Call(error) = error else { panic!("the model should have refused: {error}") };
    assert_eq!(
        error.cause.unwrap().to_string(),
        "station 1's rates must be at least 0, and add up to at most 60 riders an hour"
    );
}

#[test]
fn the_sample_model_only_gives_answers_that_riders_could_cause() {
    const FLOAT_ERROR: f64 = 1e-9;
    let mut random = Random(3);
    for _ in 0..2_000 {
        // One period's rates are drawn from -5 to 65, and the other periods are quiet.
        let mut rates = Rates { rentals: [1.0; 3], returns: [1.0; 3] };
        let period = random.below(3) as usize;
        let [rentals, returns] = [(); 2].map(|_| f64::from(random.below(141)) / 2.0 - 5.0);
        (rates.rentals[period], rates.returns[period]) = (rentals, returns);
        let docks = 1 + random.below(20);
        let bikes = random.below(docks);

        let answers = [bikes, bikes + 1].map(|bikes| Model(vec![rates]).estimate(0, docks, bikes));
        let [Ok(fewer), Ok(more)] = answers else {
            assert!(rentals < 0.0 || returns < 0.0 || rentals + returns > 60.0);
            continue;
        };
        let check = |riders: f64, most: f64| {
            let is_possible = (-FLOAT_ERROR..=most + FLOAT_ERROR).contains(&riders);
            assert!(is_possible, "{riders} riders, from rates of {rentals} and {returns}");
        };

        // Only riders who come, in periods of five hours, can be turned away.
        check(fewer.failed_rentals, 5.0 * rates.rentals.iter().sum::<f64>());
        check(fewer.failed_returns, 5.0 * rates.returns.iter().sum::<f64>());
        // One more bike serves at most one more rider, and takes a dock from at most one.
        check(fewer.failed_rentals - more.failed_rentals, 1.0);
        check(more.failed_returns - fewer.failed_returns, 1.0);
    }
}
