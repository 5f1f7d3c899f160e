//! Prints a work list for six made-up stations. Its first argument is how many docks may move, and
//! its options are the terms of the works. With `--sheet`, it prints only the crew's sheet.
use std::{error::Error, str::FromStr};
use stet_docks::{plan, plan_with_terms, Exchange, Failures, Line, Plan, Station, Terms};
use summer::{Model, Rates};

const USAGE: &str = "usage: summer DOCKS [--module-size DOCKS] [--most-sites SITES] \
                     [--least-saving RIDERS] [--sheet]";

struct Site {
    name: &'static str,
    station: Station,
    rates: Rates,
}

#[rustfmt::skip]
const CITY: [Site; 6] = [
    //   name            docks  bikes  limits    rentals an hour  returns an hour
    site("Barrio Alto",  16,    8,     (10, 24), [6.0, 1.0, 1.0], [1.0, 2.0, 4.0]),
    site("Universidad",  16,    8,     (10, 30), [1.0, 3.0, 4.0], [6.0, 1.5, 0.5]),
    site("Plaza Mayor",  14,    7,     (14, 14), [3.0, 4.0, 5.0], [4.0, 4.0, 4.0]),
    site("Playa",        12,    6,     (8, 16),  [0.5, 1.0, 5.0], [2.0, 3.5, 1.0]),
    site("Polígono",     24,    12,    (18, 24), [0.3, 0.5, 0.2], [0.5, 0.3, 0.2]),
    site("Estadio",      22,    11,    (8, 30),  [0.4, 0.6, 1.0], [0.4, 0.8, 0.8]),
];

const fn site(
    name: &'static str,
    docks: u32,
    bikes: u32,
    (min_docks, max_docks): (u32, u32),
    rentals: [f64; 3],
    returns: [f64; 3],
) -> Site {
    Site {
        name,
        station: Station { docks, bikes, min_docks, max_docks },
        rates: Rates { rentals, returns },
    }
}

/// What the command line asks for.
struct Request {
    dock_budget: u32,
    /// It's `None` if no term was given.
    terms: Option<Terms>,
    wants_sheet: bool,
}

fn main() -> Result<(), String> {
    // Rust prints the `Debug` form of what `main` returns, which would leave out the library's
    // message. So every error becomes text here.
    run().map_err(|error| error.to_string())
}

fn run() -> Result<(), Box<dyn Error>> {
    let args: Vec<String> = std::env::args().skip(1).collect();
    let request = read_request(&args)?;
    let plan = plan_city(&request)?;
    print_report(&request, &plan)
}

fn read_request(args: &[String]) -> Result<Request, String> {
    let (dock_budget, options) = args.split_first().ok_or(USAGE)?;
    let (sheet_flags, term_options): (Vec<_>, Vec<_>) =
        options.iter().cloned().partition(|option| option == "--sheet");
    Ok(Request {
        dock_budget: dock_budget.parse().map_err(|_| USAGE)?,
        terms: if term_options.is_empty() { None } else { Some(read_terms(&term_options)?) },
        wants_sheet: !sheet_flags.is_empty(),
    })
}

/// The library checks the terms' ranges.
fn read_terms(options: &[String]) -> Result<Terms, String> {
    let mut terms = Terms::default();
    for option in options.chunks(2) {
        let [name, value] = option else { return Err(USAGE.into()) };
        match name.as_str() {
            "--module-size" => terms.module_size = read_value(name, value)?,
            "--most-sites" => terms.most_sites = Some(read_value(name, value)?),
            "--least-saving" => terms.least_saving = read_value(name, value)?,
            _ => return Err(USAGE.into()),
        }
    }
    Ok(terms)
}

fn read_value<T: FromStr>(name: &str, value: &str) -> Result<T, String> {
    value.parse().map_err(|_| format!("{name} can't be {value}"))
}

fn plan_city(request: &Request) -> Result<Plan, Box<dyn Error>> {
    let stations = CITY.map(|site| site.station);
    let model = Model(CITY.map(|site| site.rates).to_vec());
    Ok(match &request.terms {
        None => plan(&stations, request.dock_budget, &model)?,
        Some(terms) => plan_with_terms(&stations, request.dock_budget, terms, &model)?,
    })
}

fn print_report(request: &Request, plan: &Plan) -> Result<(), Box<dyn Error>> {
    if request.wants_sheet {
        print_sheet(&plan.sheet()?);
    } else {
        print_plan(plan);
        if request.terms.is_some() {
            print_opened_sites(plan);
        }
    }
    Ok(())
}

fn print_plan(plan: &Plan) {
    println!("Step  Saves  In all  Job");
    for (number, step) in (1..).zip(&plan.steps) {
        let (saving, total) = (riders(step.saving), riders(step.total_saving));
        println!("{number:4} {saving:6.2} {total:7.2}  {}", describe(&step.exchange));
    }

    println!("\nDocks moved  Riders saved a day");
    for (docks, saving) in plan.saving_by_docks_moved.iter().enumerate() {
        println!("{docks:11} {:6.2}", riders(*saving));
    }

    let (before, after) = (riders(plan.failures_before), riders(plan.failures_after));
    println!("\nRiders turned away a day: {before:.2} now, {after:.2} afterward");
}

fn print_opened_sites(plan: &Plan) {
    println!("\nDocks now  Afterward  Site opened");
    for site in &plan.opened_sites {
        println!("{:9} {:10}  {}", site.docks_before, site.docks_after, CITY[site.station].name);
    }
}

fn print_sheet(sheet: &[Line]) {
    println!("Times  Job");
    for line in sheet {
        println!("{:5}  {}", line.times, describe(&line.exchange));
    }
}

fn describe(exchange: &Exchange) -> String {
    let route = |from: usize, to: usize| format!("from {} to {}", CITY[from].name, CITY[to].name);
    match *exchange {
        Exchange::Bike { from, to } => format!("bike {}", route(from, to)),
        Exchange::EmptyDock { from, to } => format!("empty dock {}", route(from, to)),
        Exchange::OccupiedDock { from, to } => format!("dock and its bike {}", route(from, to)),
        Exchange::DockThenBike { dock_from, bike_from, to } => {
            format!("empty dock {}, then bike {}", route(dock_from, to), route(bike_from, to))
        }
        Exchange::BikeThenDock { from, bike_to, dock_to } => {
            format!("bike {}, then its dock {}", route(from, bike_to), route(from, dock_to))
        }
        Exchange::Module { from, to, docks, bikes } => {
            let plural = if bikes == 1 { "" } else { "s" };
            format!("{docks} docks with {bikes} bike{plural} {}", route(from, to))
        }
    }
}

fn riders(failures: Failures) -> f64 {
    failures.units() as f64 / 1e6
}

#[test]
fn holding_playa_at_its_docks_frees_its_site_for_a_better_plan() {
    let stations = CITY.map(|site| match site.name {
        "Playa" => Station { min_docks: 12, max_docks: 12, ..site.station },
        _ => site.station,
    });
    let model = Model(CITY.map(|site| site.rates).to_vec());
    let terms = Terms { most_sites: Some(4), ..Terms::default() };
    let plan = plan_with_terms(&stations, 24, &terms, &model).unwrap();
    assert_eq!(format!("{:.2}", riders(plan.failures_after)), "39.75");
}
