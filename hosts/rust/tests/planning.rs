//! Calls the built library as the city's program would.
use std::{cell::RefCell, collections::HashSet, time::Instant};
use stet_docks::stet::{BoxError, Error};
use stet_docks::{plan, plan_with_terms, BadPlan, BadTerm, Demand, Estimate, Exchange, Failures};
use stet_docks::{PlanFailure, PlanWithTermsFailure, Station, Terms};
use summer::{Model, Rates};

const HALF_FULL: Station = Station { docks: 10, bikes: 5, min_docks: 5, max_docks: 20 };

/// Makes a model of a closure that gives the failures, and checks that no question is repeated.
struct AskedOnce<F> {
    failures: F,
    asked: RefCell<HashSet<(usize, u32, u32)>>,
}

fn asked_once(failures: impl Fn(usize, u32, u32) -> f64) -> impl Demand {
    AskedOnce { failures, asked: RefCell::default() }
}

impl<F: Fn(usize, u32, u32) -> f64> Demand for AskedOnce<F> {
    fn estimate(&self, station: usize, docks: u32, bikes: u32) -> Result<Estimate, BoxError> {
        assert!(self.asked.borrow_mut().insert((station, docks, bikes)));
        Ok(Estimate { failed_rentals: (self.failures)(station, docks, bikes), failed_returns: 0.0 })
    }
}

struct Random(u64);

impl Random {
    fn below(&mut self, limit: u32) -> u32 {
        self.0 = self.0.wrapping_mul(6364136223846793005).wrapping_add(1);
        (self.0 >> 33) as u32 % limit
    }
}

fn random_city(size: usize) -> (Vec<Station>, Model) {
    let mut random = Random(1);
    let (stations, rates) = (0..size)
        .map(|_| {
            let docks = 10 + random.below(25);
            let station = Station {
                docks,
                bikes: random.below(docks + 1),
                min_docks: docks - random.below(10),
                max_docks: docks + random.below(10),
            };
            let mut hourly = || [(); 3].map(|_| f64::from(random.below(60)) / 10.0);
            (station, Rates { rentals: hourly(), returns: hourly() })
        })
        .unzip();
    (stations, Model(rates))
}

/// Each station that an exchange touches, with the docks and the bikes that it gains.
fn gains(exchange: &Exchange) -> Vec<(usize, i32, i32)> {
    match *exchange {
        Exchange::Bike { from, to } => vec![(from, 0, -1), (to, 0, 1)],
        Exchange::EmptyDock { from, to } => vec![(from, -1, 0), (to, 1, 0)],
        Exchange::OccupiedDock { from, to } => vec![(from, -1, -1), (to, 1, 1)],
        Exchange::DockThenBike { dock_from, bike_from, to } => {
            vec![(dock_from, -1, 0), (bike_from, 0, -1), (to, 1, 1)]
        }
        Exchange::BikeThenDock { from, bike_to, dock_to } => {
            vec![(from, -1, -1), (bike_to, 0, 1), (dock_to, 1, 0)]
        }
        Exchange::Module { from, to, docks, bikes } => {
            let (docks, bikes) = (docks as i32, bikes as i32);
            vec![(from, -docks, -bikes), (to, docks, bikes)]
        }
    }
}

#[test]
fn every_step_for_a_large_city_keeps_the_limits_and_lowers_the_unrounded_failures() {
    let (mut stations, model) = random_city(1_000);
    let failures = |index, docks, bikes| {
        let estimate = model.estimate(index, docks, bikes).unwrap();
        estimate.failed_rentals + estimate.failed_returns
    };
    let plan = plan(&stations, u32::MAX, &asked_once(failures)).unwrap();
    assert!(plan.saving_by_docks_moved.len() > stations.len());

    for step in &plan.steps {
        let mut saved = 0.0;
        for (index, docks, bikes) in gains(&step.exchange) {
            let station = &mut stations[index];
            saved += failures(index, station.docks, station.bikes);
            station.docks = station.docks.checked_add_signed(docks).unwrap();
            station.bikes = station.bikes.checked_add_signed(bikes).unwrap();
            assert!((station.min_docks..=station.max_docks).contains(&station.docks));
            assert!(station.bikes <= station.docks);
            saved -= failures(index, station.docks, station.bikes);
        }
        assert!(saved > 0.0);
        // Each of up to six answers was rounded by up to half a millionth.
        assert!((saved * 1e6 - step.saving.units() as f64).abs() <= 3.0);
    }
    assert_eq!(plan.stations, stations);
}

/// What a station would save by each gain of docks and of bikes, from -1 to 1.
type Savings = [[f64; 3]; 3];
const IMPOSSIBLE: f64 = f64::NEG_INFINITY;

fn savings_at(model: &Model, index: usize, station: &Station) -> Savings {
    let failures = |docks_gained, bikes_gained| {
        let docks = station.docks.checked_add_signed(docks_gained)?;
        let bikes = station.bikes.checked_add_signed(bikes_gained)?;
        let fits = (station.min_docks..=station.max_docks).contains(&docks) && bikes <= docks;
        let estimate = fits.then(|| model.estimate(index, docks, bikes).unwrap())?;
        Some(((estimate.failed_rentals + estimate.failed_returns) * 1e6).round())
    };
    let now = failures(0, 0).unwrap();
    [-1, 0, 1].map(|docks| {
        [-1, 0, 1].map(|bikes| failures(docks, bikes).map_or(IMPOSSIBLE, |after| now - after))
    })
}

/// The most that an exchange of this kind would save, in millionths. It tries every station for
/// every stop, where the library only tries a few leaders.
fn best_saving(city: &[Savings], kind: &Exchange) -> f64 {
    let stops = gains(kind);
    // For each set of stops, the most that different stations among those seen could save there.
    let mut best = vec![IMPOSSIBLE; 1 << stops.len()];
    best[0] = 0.0;
    for savings in city {
        for set in (1..best.len()).rev() {
            for (stop, &(_, docks, bikes)) in stops.iter().enumerate() {
                if set & (1 << stop) != 0 {
                    let here = savings[(docks + 1) as usize][(bikes + 1) as usize];
                    best[set] = best[set].max(best[set ^ (1 << stop)] + here);
                }
            }
        }
    }
    best[best.len() - 1]
}

#[test]
fn every_step_for_a_large_city_is_the_best_on_offer_until_none_helps() {
    const LEAST_SAVING: f64 = 4.0;
    const BIKE: Exchange = Exchange::Bike { from: 0, to: 1 };
    const DOCK_KINDS: [Exchange; 4] = [
        Exchange::EmptyDock { from: 0, to: 1 },
        Exchange::OccupiedDock { from: 0, to: 1 },
        Exchange::DockThenBike { dock_from: 0, bike_from: 1, to: 2 },
        Exchange::BikeThenDock { from: 0, bike_to: 1, dock_to: 2 },
    ];
    let best_by_dock = |city: &[Savings]| {
        DOCK_KINDS.iter().map(|kind| best_saving(city, kind)).fold(IMPOSSIBLE, f64::max)
    };

    let (mut stations, model) = random_city(1_000);
    let plan = plan(&stations, u32::MAX, &model).unwrap();
    let mut city: Vec<_> =
        (0..stations.len()).map(|index| savings_at(&model, index, &stations[index])).collect();

    for step in &plan.steps {
        let by_bike = best_saving(&city, &BIKE);
        let is_bike = matches!(step.exchange, Exchange::Bike { .. });
        assert_eq!(is_bike, by_bike >= LEAST_SAVING);
        assert_eq!(step.saving.units() as f64, if is_bike { by_bike } else { best_by_dock(&city) });

        for (index, docks, bikes) in gains(&step.exchange) {
            let station = &mut stations[index];
            station.docks = station.docks.checked_add_signed(docks).unwrap();
            station.bikes = station.bikes.checked_add_signed(bikes).unwrap();
            city[index] = savings_at(&model, index, station);
        }
    }
    assert!(best_saving(&city, &BIKE) < LEAST_SAVING && best_by_dock(&city) < LEAST_SAVING);
}

/// A quick model in whole riders. Being short of a station's needs by n turns away n * n of them.
fn shortages(index: usize, docks: u32, bikes: u32) -> f64 {
    let mut random = Random(index as u64);
    let mut short_of = |has: u32| random.below(20).saturating_sub(has).pow(2);
    f64::from(short_of(bikes) + short_of(docks - bikes))
}

/// The most that moving these docks and bikes between two stations would save, if at most
/// `sites_left` of them may be opened. `gained` has the docks that each has gained so far.
fn best_trip(city: &[Station], gained: &[i32], sites_left: usize, load: (i32, i32)) -> f64 {
    // The best giver and taker among the stations seen, by how many sites they'd open.
    let (mut givers, mut takers, mut best) = ([IMPOSSIBLE; 2], [IMPOSSIBLE; 2], IMPOSSIBLE);
    for (index, station) in city.iter().enumerate() {
        let saving = |sign: i32| {
            let docks = station.docks.checked_add_signed(sign * load.0)?;
            let bikes = station.bikes.checked_add_signed(sign * load.1)?;
            let fits = (station.min_docks..=station.max_docks).contains(&docks) && bikes <= docks;
            let now = shortages(index, station.docks, station.bikes);
            let reverses = sign * load.0 * gained[index] < 0;
            (fits && !reverses).then(|| now - shortages(index, docks, bikes))
        };
        let [giving, taking] = [-1, 1].map(|sign| saving(sign).unwrap_or(IMPOSSIBLE));
        let opens = usize::from(load.0 > 0 && gained[index] == 0);
        for other in (0..2).filter(|other| opens + other <= sites_left) {
            best = best.max(giving + takers[other]).max(taking + givers[other]);
        }
        givers[opens] = givers[opens].max(giving);
        takers[opens] = takers[opens].max(taking);
    }
    best
}

#[test]
fn a_large_city_gets_the_best_modules_within_its_sites_in_under_a_second() {
    const MOST_SITES: usize = 201;
    const LEAST_SAVING: f64 = 2.0;
    let terms = Terms {
        module_size: 3,
        most_sites: Some(MOST_SITES as u32),
        least_saving: Failures::from_units(2_000_000),
    };
    // The saving and the load of the job that should come next.
    let best_job = |city: &[Station], gained: &[i32]| {
        let sites_left = MOST_SITES - gained.iter().filter(|&&docks| docks != 0).count();
        let job = |load| (best_trip(city, gained, sites_left, load), load);
        let mut best = job((0, 1));
        if best.0 < LEAST_SAVING {
            for module in (0..=3).map(|bikes| job((3, bikes))) {
                best = if module.0 > best.0 { module } else { best };
            }
        }
        (best.0 >= LEAST_SAVING).then_some(best)
    };

    let (mut stations, _) = random_city(1_000);
    let started = Instant::now();
    let plan = plan_with_terms(&stations, u32::MAX, &terms, &asked_once(shortages)).unwrap();
    assert!(started.elapsed().as_secs() < 1);

    let mut gained = vec![0; stations.len()];
    for step in &plan.steps {
        let (docks, bikes) = (step.exchange.docks_moved(), step.exchange.bikes_moved());
        let load = (docks.unwrap() as i32, bikes.unwrap() as i32);
        assert_eq!(best_job(&stations, &gained), Some((step.saving.units() as f64 / 1e6, load)));
        for (index, docks, bikes) in gains(&step.exchange) {
            let station = &mut stations[index];
            station.docks = station.docks.checked_add_signed(docks).unwrap();
            station.bikes = station.bikes.checked_add_signed(bikes).unwrap();
            gained[index] += docks;
        }
    }
    assert_eq!(best_job(&stations, &gained), None);
    assert_eq!(plan.stations, stations);
    assert_eq!(plan.opened_sites.len(), MOST_SITES);
}

#[test]
fn a_large_city_gets_a_sheet_that_can_be_done_in_under_a_second() {
    for module_size in [1, 3, 12] {
        let (mut stations, _) = random_city(1_000);
        let terms = Terms { module_size, ..Terms::default() };
        let started = Instant::now();
        let plan = plan_with_terms(&stations, u32::MAX, &terms, &asked_once(shortages)).unwrap();
        let sheet = plan.sheet().unwrap();
        assert!(started.elapsed().as_secs() < 1);
        assert!(sheet.len() < plan.steps.len());

        let mut jobs: Vec<_> = plan.steps.iter().map(|step| &step.exchange).collect();
        for job in sheet.iter().flat_map(|line| vec![&line.exchange; line.times]) {
            jobs.remove(jobs.iter().position(|&planned| planned == job).unwrap());
            for (index, docks, bikes) in gains(job) {
                let station = &mut stations[index];
                station.docks = station.docks.checked_add_signed(docks).unwrap();
                station.bikes = station.bikes.checked_add_signed(bikes).unwrap();
                assert!((station.min_docks..=station.max_docks).contains(&station.docks));
                assert!(station.bikes <= station.docks);
            }
        }
        assert!(jobs.is_empty());
        assert_eq!(plan.stations, stations);
    }
}

#[test]
fn a_plan_may_be_cut_short_but_not_given_steps_that_cannot_be_done() {
    let (stations, model) = random_city(20);
    let mut plan = plan(&stations, u32::MAX, &model).unwrap();
    assert_eq!(plan.starting_stations, stations);

    plan.steps.truncate(5);
    assert_eq!(plan.sheet().unwrap().iter().map(|line| line.times).sum::<usize>(), 5);

    plan.steps = vec![plan.steps[0].clone(); 99];
    assert_eq!(plan.sheet().unwrap_err().to_string(), "the plan's steps can't be done");
}

#[test]
fn an_overloaded_module_is_a_bad_plan_and_one_out_of_range_is_a_bad_call() {
    let stations =
        [(4, 2), (2, 0)].map(|(docks, bikes)| Station { docks, bikes, min_docks: 2, max_docks: 4 });
    let model =
        asked_once(|index, docks, bikes| [0, 4u32][index].saturating_sub(docks - bikes).into());
    let terms = Terms { module_size: 2, ..Terms::default() };
    let mut plan = plan_with_terms(&stations, 2, &terms, &model).unwrap();
    let mut error_with = |docks, bikes| {
        plan.steps[0].exchange = Exchange::Module { from: 0, to: 1, docks, bikes };
        plan.sheet().unwrap_err()
    };

    assert!(matches!(error_with(2, 12), Error::Failed(BadPlan {})));
    for (docks, bikes, named) in [(2, 13, "13"), (13, 0, "13"), (0, 0, "0")] {
        let Error::Call(error) = error_with(docks, bikes) else {
            panic!("the binding should have refused {docks} docks with {bikes} bikes");
        };
        let message = error.to_string();
        assert!(
            message.split(|c: char| !c.is_alphanumeric()).any(|word| word == named),
            "{message}"
        );
    }
}

#[test]
fn a_bad_term_is_named() {
    let terms = Terms { module_size: 13, ..Terms::default() };
    let error = plan_with_terms(&[HALF_FULL], 1, &terms, &random_city(1).1).unwrap_err();
    assert!(matches!(error, Error::Failed(PlanWithTermsFailure::BadTerm(BadTerm::ModuleSize))));
}

#[test]
fn planning_ends_even_if_the_model_answers_at_random() {
    let random = RefCell::new(Random(7));
    let model = asked_once(|_, _, _| f64::from(random.borrow_mut().below(1000)));
    let plan = plan(&[HALF_FULL; 50], u32::MAX, &model).unwrap();
    assert!(plan.failures_after < plan.failures_before);
}

#[test]
fn a_station_outside_its_limits_is_named() {
    let stations = [HALF_FULL, Station { docks: 21, ..HALF_FULL }];
    let error = plan(&stations, 1, &random_city(2).1).unwrap_err();
    assert!(matches!(error, Error::Failed(PlanFailure::BadStation(_))));
    assert_eq!(error.to_string(), "station 1 has more docks than its site's maximum");
}

#[test]
fn an_answer_that_is_not_a_number_is_refused() {
    let error = plan(&[HALF_FULL], 1, &asked_once(|_, _, _| f64::NAN)).unwrap_err();
    assert!(matches!(error, Error::Failed(PlanFailure::BadEstimate(_))));
    assert_eq!(
        error.to_string(),
        "for station 0 with 10 docks and 5 bikes, the model gave NaN failed rentals and 0 failed \
         returns, but each must be at least 0, and their sum at most 1000000000"
    );
}

#[test]
fn the_models_own_error_comes_back() {
    let Err(Error::Call(error)) = plan(&[HALF_FULL; 3], 1, &random_city(2).1) else {
        panic!("the call should have been aborted");
    };
    assert_eq!(error.cause.unwrap().to_string(), "no demand data for station 2");
}

#[test]
fn the_sample_model_turns_everyone_away_from_a_station_with_no_docks() {
    let model = Model(vec![Rates { rentals: [1.0, 2.0, 3.0], returns: [4.0, 0.0, 0.0] }]);
    let estimate = model.estimate(0, 0, 0).unwrap();
    assert!((estimate.failed_rentals - 30.0).abs() < 1e-9);
    assert!((estimate.failed_returns - 20.0).abs() < 1e-9);
}

#[test]
fn a_station_that_is_too_busy_for_the_sample_model_gets_no_plan() {
    let steady = |rate| Rates { rentals: [rate; 3], returns: [rate; 3] };
    let model = Model(vec![steady(3.0), steady(30.75)]);
    let error = plan(&[Station { max_docks: 10, ..HALF_FULL }; 2], 0, &model).unwrap_err();
    let Error::Call(error) = error else { panic!("the model should have refused: {error}") };
    assert_eq!(
        error.cause.unwrap().to_string(),
        "station 1's rates must be at least 0, and add up to at most 60 riders an hour"
    );
}

#[test]
fn the_sample_model_only_gives_answers_that_riders_could_cause() {
    const FLOAT_ERROR: f64 = 1e-9;
    let mut random = Random(3);
    for _ in 0..2_000 {
        // One period's rates are drawn from -5 to 65, and the other periods are quiet.
        let mut rates = Rates { rentals: [1.0; 3], returns: [1.0; 3] };
        let period = random.below(3) as usize;
        let [rentals, returns] = [(); 2].map(|_| f64::from(random.below(141)) / 2.0 - 5.0);
        (rates.rentals[period], rates.returns[period]) = (rentals, returns);
        let docks = 1 + random.below(20);
        let bikes = random.below(docks);

        let answers = [bikes, bikes + 1].map(|bikes| Model(vec![rates]).estimate(0, docks, bikes));
        let [Ok(fewer), Ok(more)] = answers else {
            assert!(rentals < 0.0 || returns < 0.0 || rentals + returns > 60.0);
            continue;
        };
        let check = |riders: f64, most: f64| {
            let is_possible = (-FLOAT_ERROR..=most + FLOAT_ERROR).contains(&riders);
            assert!(is_possible, "{riders} riders, from rates of {rentals} and {returns}");
        };

        // Only riders who come, in periods of five hours, can be turned away.
        check(fewer.failed_rentals, 5.0 * rates.rentals.iter().sum::<f64>());
        check(fewer.failed_returns, 5.0 * rates.returns.iter().sum::<f64>());
        // One more bike serves at most one more rider, and takes a dock from at most one.
        check(fewer.failed_rentals - more.failed_rentals, 1.0);
        check(more.failed_returns - fewer.failed_returns, 1.0);
    }
}
