//! Checks plans and sheets for 1,000 stations, with a crew and searches of its own.
mod common;

use common::{asked_once, random_city, Random};
use std::time::Instant;
use stet_docks::{plan, plan_with_terms, Demand, Exchange, Failures, Station, Terms};
use summer::Model;

/// Each station that an exchange touches, with the docks and the bikes that it gains.
fn gains(exchange: &Exchange) -> Vec<(usize, i32, i32)> {
    match *exchange {
        Exchange::Bike { from, to } => vec![(from, 0, -1), (to, 0, 1)],
        Exchange::EmptyDock { from, to } => vec![(from, -1, 0), (to, 1, 0)],
        Exchange::OccupiedDock { from, to } => vec![(from, -1, -1), (to, 1, 1)],
        Exchange::DockThenBike { dock_from, bike_from, to } => {
            vec![(dock_from, -1, 0), (bike_from, 0, -1), (to, 1, 1)]
        }
        Exchange::BikeThenDock { from, bike_to, dock_to } => {
            vec![(from, -1, -1), (bike_to, 0, 1), (dock_to, 1, 0)]
        }
        Exchange::Module { from, to, docks, bikes } => {
            let (docks, bikes) = (docks as i32, bikes as i32);
            vec![(from, -docks, -bikes), (to, docks, bikes)]
        }
    }
}

/// The station once it has gained these docks and bikes, or `None` if that breaks its limits.
fn after_gain(station: &Station, docks: i32, bikes: i32) -> Option<Station> {
    let docks = station.docks.checked_add_signed(docks)?;
    let bikes = station.bikes.checked_add_signed(bikes)?;
    let fits = (station.min_docks..=station.max_docks).contains(&docks) && bikes <= docks;
    fits.then_some(Station { docks, bikes, ..*station })
}

/// Does a job, and checks that it leaves its stations within their limits.
fn carry_out(stations: &mut [Station], job: &Exchange) {
    for (index, docks, bikes) in gains(job) {
        stations[index] = after_gain(&stations[index], docks, bikes)
            .unwrap_or_else(|| panic!("{job:?} breaks the limits of station {index}"));
    }
}

#[test]
fn every_step_for_a_large_city_keeps_the_limits_and_lowers_the_unrounded_failures() {
    let (mut stations, model) = random_city(1_000);
    let failures = |index, docks, bikes| {
        let estimate = model.estimate(index, docks, bikes).unwrap();
        estimate.failed_rentals + estimate.failed_returns
    };
    let plan = plan(&stations, u32::MAX, &asked_once(failures)).unwrap();
    assert!(plan.saving_by_docks_moved.len() > stations.len());

    for step in &plan.steps {
        let failures_at_stops = |city: &[Station]| -> f64 {
            let stops = gains(&step.exchange).into_iter();
            stops.map(|(index, ..)| failures(index, city[index].docks, city[index].bikes)).sum()
        };
        let before = failures_at_stops(&stations);
        carry_out(&mut stations, &step.exchange);
        let saved = before - failures_at_stops(&stations);
        assert!(saved > 0.0);
        // Each of up to six answers was rounded by up to half a millionth.
        assert!((saved * 1e6 - step.saving.units() as f64).abs() <= 3.0);
    }
    assert_eq!(plan.stations, stations);
}

/// What a station would save by each gain of docks and of bikes, from -1 to 1.
type Savings = [[f64; 3]; 3];
const IMPOSSIBLE: f64 = f64::NEG_INFINITY;

/// It ignores one-way docks on purpose. The sample model replays riders, so on the default terms
/// that rule should cost nothing, and each step has to match even the jobs that it takes off offer.
fn savings_at(model: &Model, index: usize, station: &Station) -> Savings {
    let failures = |docks_gained, bikes_gained| {
        let after = after_gain(station, docks_gained, bikes_gained)?;
        let estimate = model.estimate(index, after.docks, after.bikes).unwrap();
        Some(((estimate.failed_rentals + estimate.failed_returns) * 1e6).round())
    };
    let now = failures(0, 0).unwrap();
    [-1, 0, 1].map(|docks| {
        [-1, 0, 1].map(|bikes| failures(docks, bikes).map_or(IMPOSSIBLE, |after| now - after))
    })
}

/// The most that an exchange of this kind would save, in millionths. It tries every station for
/// every stop, where the library only tries a few leaders.
fn best_saving(city: &[Savings], kind: &Exchange) -> f64 {
    let stops = gains(kind);
    // For each set of stops, the most that different stations among those seen could save there.
    let mut best = vec![IMPOSSIBLE; 1 << stops.len()];
    best[0] = 0.0;
    for savings in city {
        for set in (1..best.len()).rev() {
            for (stop, &(_, docks, bikes)) in stops.iter().enumerate() {
                if set & (1 << stop) != 0 {
                    let here = savings[(docks + 1) as usize][(bikes + 1) as usize];
                    best[set] = best[set].max(best[set ^ (1 << stop)] + here);
                }
            }
        }
    }
    best[best.len() - 1]
}

#[test]
fn every_step_for_a_large_city_is_the_best_on_offer_until_none_helps() {
    const LEAST_SAVING: f64 = 4.0;
    const BIKE: Exchange = Exchange::Bike { from: 0, to: 1 };
    const DOCK_KINDS: [Exchange; 4] = [
        Exchange::EmptyDock { from: 0, to: 1 },
        Exchange::OccupiedDock { from: 0, to: 1 },
        Exchange::DockThenBike { dock_from: 0, bike_from: 1, to: 2 },
        Exchange::BikeThenDock { from: 0, bike_to: 1, dock_to: 2 },
    ];
    let best_by_dock = |city: &[Savings]| {
        DOCK_KINDS.iter().map(|kind| best_saving(city, kind)).fold(IMPOSSIBLE, f64::max)
    };

    let (mut stations, model) = random_city(1_000);
    let plan = plan(&stations, u32::MAX, &model).unwrap();
    let mut city: Vec<_> =
        (0..stations.len()).map(|index| savings_at(&model, index, &stations[index])).collect();

    for step in &plan.steps {
        let by_bike = best_saving(&city, &BIKE);
        let is_bike = matches!(step.exchange, Exchange::Bike { .. });
        assert_eq!(is_bike, by_bike >= LEAST_SAVING);
        assert_eq!(step.saving.units() as f64, if is_bike { by_bike } else { best_by_dock(&city) });

        carry_out(&mut stations, &step.exchange);
        for (index, ..) in gains(&step.exchange) {
            city[index] = savings_at(&model, index, &stations[index]);
        }
    }
    assert!(best_saving(&city, &BIKE) < LEAST_SAVING && best_by_dock(&city) < LEAST_SAVING);
}

/// A quick model in whole riders. Being short of a station's needs by n turns away n * n of them.
fn shortages(index: usize, docks: u32, bikes: u32) -> f64 {
    let mut random = Random(index as u64);
    let mut short_of = |has: u32| random.below(20).saturating_sub(has).pow(2);
    f64::from(short_of(bikes) + short_of(docks - bikes))
}

/// The most that moving these docks and bikes between two stations would save, if at most
/// `sites_left` of them may be opened. `gained` has the docks that each has gained so far.
///
/// Unlike `savings_at`, it keeps to one-way docks, since with modules a reversal can save more.
fn best_trip(city: &[Station], gained: &[i32], sites_left: usize, load: (i32, i32)) -> f64 {
    // The best giver and taker among the stations seen, by how many sites they'd open.
    let (mut givers, mut takers, mut best) = ([IMPOSSIBLE; 2], [IMPOSSIBLE; 2], IMPOSSIBLE);
    for (index, station) in city.iter().enumerate() {
        let saving = |sign: i32| {
            let after = after_gain(station, sign * load.0, sign * load.1)?;
            let now = shortages(index, station.docks, station.bikes);
            let reverses = sign * load.0 * gained[index] < 0;
            (!reverses).then(|| now - shortages(index, after.docks, after.bikes))
        };
        let [giving, taking] = [-1, 1].map(|sign| saving(sign).unwrap_or(IMPOSSIBLE));
        let opens = usize::from(load.0 > 0 && gained[index] == 0);
        for other in (0..2).filter(|other| opens + other <= sites_left) {
            best = best.max(giving + takers[other]).max(taking + givers[other]);
        }
        givers[opens] = givers[opens].max(giving);
        takers[opens] = takers[opens].max(taking);
    }
    best
}

#[test]
fn a_large_city_gets_the_best_modules_within_its_sites_in_under_a_second() {
    const MOST_SITES: usize = 201;
    const LEAST_SAVING: f64 = 2.0;
    let terms = Terms {
        module_size: 3,
        most_sites: Some(MOST_SITES as u32),
        least_saving: Failures::from_units(2_000_000),
    };
    // The saving and the load of the job that should come next.
    let best_job = |city: &[Station], gained: &[i32]| {
        let sites_left = MOST_SITES - gained.iter().filter(|&&docks| docks != 0).count();
        let job = |load| (best_trip(city, gained, sites_left, load), load);
        let mut best = job((0, 1));
        if best.0 < LEAST_SAVING {
            for module in (0..=3).map(|bikes| job((3, bikes))) {
                best = if module.0 > best.0 { module } else { best };
            }
        }
        (best.0 >= LEAST_SAVING).then_some(best)
    };

    let (mut stations, _) = random_city(1_000);
    let started = Instant::now();
    let plan = plan_with_terms(&stations, u32::MAX, &terms, &asked_once(shortages)).unwrap();
    assert!(started.elapsed().as_secs() < 1);

    let mut gained = vec![0; stations.len()];
    for step in &plan.steps {
        let (docks, bikes) = (step.exchange.docks_moved(), step.exchange.bikes_moved());
        let load = (docks.unwrap() as i32, bikes.unwrap() as i32);
        assert_eq!(best_job(&stations, &gained), Some((step.saving.units() as f64 / 1e6, load)));
        carry_out(&mut stations, &step.exchange);
        for (index, docks, _) in gains(&step.exchange) {
            gained[index] += docks;
        }
    }
    assert_eq!(best_job(&stations, &gained), None);
    assert_eq!(plan.stations, stations);
    assert_eq!(plan.opened_sites.len(), MOST_SITES);
}

#[test]
fn a_large_city_gets_a_sheet_that_can_be_done_in_under_a_second() {
    for module_size in [1, 3, 12] {
        let (mut stations, _) = random_city(1_000);
        let terms = Terms { module_size, ..Terms::default() };
        let started = Instant::now();
        let plan = plan_with_terms(&stations, u32::MAX, &terms, &asked_once(shortages)).unwrap();
        let sheet = plan.sheet().unwrap();
        assert!(started.elapsed().as_secs() < 1);
        assert!(sheet.len() < plan.steps.len());

        let mut jobs: Vec<_> = plan.steps.iter().map(|step| &step.exchange).collect();
        for job in sheet.iter().flat_map(|line| vec![&line.exchange; line.times]) {
            jobs.remove(jobs.iter().position(|&planned| planned == job).unwrap());
            carry_out(&mut stations, job);
        }
        assert!(jobs.is_empty());
        assert_eq!(plan.stations, stations);
    }
}
