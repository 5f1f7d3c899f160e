//! Prints a work list for six made-up stations. Its one argument is how many docks may move.
use std::error::Error;
use stet_docks::{plan, Exchange, Failures, Plan, Station};
use summer::{Model, Rates};

struct Site {
    name: &'static str,
    station: Station,
    rates: Rates,
}

#[rustfmt::skip]
const CITY: [Site; 6] = [
    //   name            docks  bikes  limits    rentals an hour  returns an hour
    site("Barrio Alto",  16,    8,     (10, 24), [6.0, 1.0, 1.0], [1.0, 2.0, 4.0]),
    site("Universidad",  16,    8,     (10, 30), [1.0, 3.0, 4.0], [6.0, 1.5, 0.5]),
    site("Plaza Mayor",  14,    7,     (14, 14), [3.0, 4.0, 5.0], [4.0, 4.0, 4.0]),
    site("Playa",        12,    6,     (8, 16),  [0.5, 1.0, 5.0], [2.0, 3.5, 1.0]),
    site("Polígono",     24,    12,    (18, 24), [0.3, 0.5, 0.2], [0.5, 0.3, 0.2]),
    site("Estadio",      22,    11,    (8, 30),  [0.4, 0.6, 1.0], [0.4, 0.8, 0.8]),
];

const fn site(
    name: &'static str,
    docks: u32,
    bikes: u32,
    (min_docks, max_docks): (u32, u32),
    rentals: [f64; 3],
    returns: [f64; 3],
) -> Site {
    Site {
        name,
        station: Station { docks, bikes, min_docks, max_docks },
        rates: Rates { rentals, returns },
    }
}

fn main() -> Result<(), Box<dyn Error>> {
    let dock_budget =
        std::env::args().nth(1).and_then(|arg| arg.parse().ok()).ok_or("usage: summer DOCKS")?;
    let model = Model(CITY.map(|site| site.rates).to_vec());
    print_plan(&plan(&CITY.map(|site| site.station), dock_budget, &model)?);
    Ok(())
}

fn print_plan(plan: &Plan) {
    println!("Step  Saves  In all  Job");
    for (number, step) in (1..).zip(&plan.steps) {
        let (saving, total) = (riders(step.saving), riders(step.total_saving));
        println!("{number:4} {saving:6.2} {total:7.2}  {}", describe(&step.exchange));
    }

    println!("\nDocks moved  Riders saved a day");
    for (docks, saving) in plan.saving_by_docks_moved.iter().enumerate() {
        println!("{docks:11} {:6.2}", riders(*saving));
    }

    let (before, after) = (riders(plan.failures_before), riders(plan.failures_after));
    println!("\nRiders turned away a day: {before:.2} now, {after:.2} afterward");
}

fn describe(exchange: &Exchange) -> String {
    let route = |from: usize, to: usize| format!("from {} to {}", CITY[from].name, CITY[to].name);
    match *exchange {
        Exchange::Bike { from, to } => format!("bike {}", route(from, to)),
        Exchange::EmptyDock { from, to } => format!("empty dock {}", route(from, to)),
        Exchange::OccupiedDock { from, to } => format!("dock and its bike {}", route(from, to)),
        Exchange::DockThenBike { dock_from, bike_from, to } => {
            format!("empty dock {}, then bike {}", route(dock_from, to), route(bike_from, to))
        }
        Exchange::BikeThenDock { from, bike_to, dock_to } => {
            format!("bike {}, then its dock {}", route(from, bike_to), route(from, dock_to))
        }
        Exchange::Module { from, to, docks, bikes } => {
            let plural = if bikes == 1 { "" } else { "s" };
            format!("{docks} docks with {bikes} bike{plural} {}", route(from, to))
        }
    }
}

fn riders(failures: Failures) -> f64 {
    failures.units() as f64 / 1e6
}
