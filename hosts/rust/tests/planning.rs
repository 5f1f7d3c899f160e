//! Calls the built library as the city's program would.
use std::{cell::RefCell, collections::HashSet};
use stet_docks::stet::{BoxError, Error};
use stet_docks::{plan, Demand, Estimate, Exchange, PlanFailure, Station};
use summer::{Model, Rates};

const HALF_FULL: Station = Station { docks: 10, bikes: 5, min_docks: 5, max_docks: 20 };

/// Makes a model of a closure that gives the failures, and checks that no question is repeated.
struct AskedOnce<F> {
    failures: F,
    asked: RefCell<HashSet<(usize, u32, u32)>>,
}

fn asked_once(failures: impl Fn(usize, u32, u32) -> f64) -> impl Demand {
    AskedOnce { failures, asked: RefCell::default() }
}

impl<F: Fn(usize, u32, u32) -> f64> Demand for AskedOnce<F> {
    fn estimate(&self, station: usize, docks: u32, bikes: u32) -> Result<Estimate, BoxError> {
        assert!(self.asked.borrow_mut().insert((station, docks, bikes)));
        Ok(Estimate { failed_rentals: (self.failures)(station, docks, bikes), failed_returns: 0.0 })
    }
}

struct Random(u64);

impl Random {
    fn below(&mut self, limit: u32) -> u32 {
        self.0 = self.0.wrapping_mul(6364136223846793005).wrapping_add(1);
        (self.0 >> 33) as u32 % limit
    }
}

fn random_city(size: usize) -> (Vec<Station>, Model) {
    let mut random = Random(1);
    let (stations, rates) = (0..size)
        .map(|_| {
            let docks = 10 + random.below(25);
            let station = Station {
                docks,
                bikes: random.below(docks + 1),
                min_docks: docks - random.below(10),
                max_docks: docks + random.below(10),
            };
            let mut hourly = || [(); 3].map(|_| f64::from(random.below(60)) / 10.0);
            (station, Rates { rentals: hourly(), returns: hourly() })
        })
        .unzip();
    (stations, Model(rates))
}

/// Each station that an exchange touches, with the docks and the bikes that it gains.
fn gains(exchange: &Exchange) -> Vec<(usize, i32, i32)> {
    match *exchange {
        Exchange::Bike { from, to } => vec![(from, 0, -1), (to, 0, 1)],
        Exchange::EmptyDock { from, to } => vec![(from, -1, 0), (to, 1, 0)],
        Exchange::OccupiedDock { from, to } => vec![(from, -1, -1), (to, 1, 1)],
        Exchange::DockThenBike { dock_from, bike_from, to } => {
            vec![(dock_from, -1, 0), (bike_from, 0, -1), (to, 1, 1)]
        }
        Exchange::BikeThenDock { from, bike_to, dock_to } => {
            vec![(from, -1, -1), (bike_to, 0, 1), (dock_to, 1, 0)]
        }
    }
}

#[test]
fn every_step_for_a_large_city_keeps_the_limits_and_lowers_the_unrounded_failures() {
    let (mut stations, model) = random_city(1_000);
    let failures = |index, docks, bikes| {
        let estimate = model.estimate(index, docks, bikes).unwrap();
        estimate.failed_rentals + estimate.failed_returns
    };
    let plan = plan(&stations, u32::MAX, &asked_once(failures)).unwrap();
    assert!(plan.saving_by_docks_moved.len() > stations.len());

    for step in &plan.steps {
        let mut saved = 0.0;
        for (index, docks, bikes) in gains(&step.exchange) {
            let station = &mut stations[index];
            saved += failures(index, station.docks, station.bikes);
            station.docks = station.docks.checked_add_signed(docks).unwrap();
            station.bikes = station.bikes.checked_add_signed(bikes).unwrap();
            assert!((station.min_docks..=station.max_docks).contains(&station.docks));
            assert!(station.bikes <= station.docks);
            saved -= failures(index, station.docks, station.bikes);
        }
        assert!(saved > 0.0);
        // Each of up to six answers was rounded by up to half a millionth.
        assert!((saved * 1e6 - step.saving.units() as f64).abs() <= 3.0);
    }
    assert_eq!(plan.stations, stations);
}

#[test]
fn planning_ends_even_if_the_model_answers_at_random() {
    let random = RefCell::new(Random(7));
    let model = asked_once(|_, _, _| f64::from(random.borrow_mut().below(1000)));
    let plan = plan(&[HALF_FULL; 50], u32::MAX, &model).unwrap();
    assert!(plan.failures_after < plan.failures_before);
}

#[test]
fn a_station_outside_its_limits_is_named() {
    let stations = [HALF_FULL, Station { docks: 21, ..HALF_FULL }];
    let error = plan(&stations, 1, &random_city(2).1).unwrap_err();
    assert!(matches!(error, Error::Failed(PlanFailure::BadStation(_))));
    assert_eq!(error.to_string(), "station 1 has more docks than its site's maximum");
}

#[test]
fn an_answer_that_is_not_a_number_is_refused() {
    let error = plan(&[HALF_FULL], 1, &asked_once(|_, _, _| f64::NAN)).unwrap_err();
    assert!(matches!(error, Error::Failed(PlanFailure::BadEstimate(_))));
    assert_eq!(
        error.to_string(),
        "for station 0 with 10 docks and 5 bikes, the model gave NaN failed rentals and 0 failed \
         returns, but each must be at least 0, and their sum at most 1000000000"
    );
}

#[test]
fn the_models_own_error_comes_back() {
    let Err(Error::Call(error)) = plan(&[HALF_FULL; 3], 1, &random_city(2).1) else {
        panic!("the call should have been aborted");
    };
    assert_eq!(error.cause.unwrap().to_string(), "no demand data for station 2");
}

#[test]
fn the_sample_model_turns_everyone_away_from_a_station_with_no_docks() {
    let model = Model(vec![Rates { rentals: [1.0, 2.0, 3.0], returns: [4.0, 0.0, 0.0] }]);
    let estimate = model.estimate(0, 0, 0).unwrap();
    assert!((estimate.failed_rentals - 30.0).abs() < 1e-9);
    assert!((estimate.failed_returns - 20.0).abs() < 1e-9);
}
