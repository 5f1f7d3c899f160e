# docks

This library helps a bike share decide which docks and morning bikes to move, so that fewer riders are turned away. It's for a city or an operator that has its own demand model in Rust. You give it the stations, your model and a budget, which is the number of docks that may move. It returns an ordered work list, and shows how the benefit grows along it. It's written in Stet, and built as a Rust crate.

## Jobs, steps and sheets

A **station** has docks, the bikes that it starts the day with, and site limits, which are the fewest and the most docks that it may have. It's named by its position in your list. Its **failures** are the riders who find no bike or no empty dock there, as your model estimates them.

A **job**, which the code calls an `Exchange`, is one piece of work for the crew. Its **saving** is the failures that it prevents. There are six kinds, and all but the first are **dock jobs**, whose docks count against the budget.

| Job | What the crew does |
|-|-|
| `Bike` | It moves a bike to another station. |
| `EmptyDock` | It moves an empty dock. |
| `OccupiedDock` | It moves a dock with its bike. |
| `DockThenBike` | It moves an empty dock, and on a second trip fills it with a bike from a third station. |
| `BikeThenDock` | It moves a bike, and on a second trip takes that bike's dock to a third station. |
| `Module` | It moves a module of two or more docks, with anything from no bikes to a full load. If docks come in such modules, this is the only dock job. |

A **plan** is a list of **steps**, each of which is a job and its saving. The crew may stop after any step. A plan's **sheet** has the same jobs, gathered into lines that say how many times to do each.

## Make a plan

From the top of this project, the first command builds the crate, and the second runs the program below. To use the crate in your own program, add it as a path dependency named `stet_docks`.

    stet release --lib rust docks.stet -o dist/rust
    cargo run --manifest-path hosts/rust/Cargo.toml --example two_stations

```rust
use stet_docks::{plan, plan_with_terms, stet::BoxError, Demand, Estimate, Station, Terms};

/// How many riders want a bike from each station.
struct Rentals(Vec<u32>);

impl Demand for Rentals {
    fn estimate(&self, station: usize, _docks: u32, bikes: u32) -> Result<Estimate, BoxError> {
        let turned_away = self.0[station].saturating_sub(bikes);
        Ok(Estimate { failed_rentals: turned_away.into(), failed_returns: 0.0 })
    }
}

fn main() -> Result<(), Box<dyn std::error::Error>> {
    let stations = [
        Station { docks: 20, bikes: 15, min_docks: 10, max_docks: 30 },
        Station { docks: 10, bikes: 9, min_docks: 10, max_docks: 30 },
    ];
    let model = Rentals(vec![3, 14]);

    let planned = plan(&stations, 2, &model)?;
    for step in &planned.steps {
        println!("Step: {:?} saves {}", step.exchange, step.saving);
    }
    for line in planned.sheet()? {
        println!("Sheet: {} x {:?}", line.times, line.exchange);
    }

    let terms = Terms { module_size: 3, most_sites: Some(2), least_saving: "0.25".parse()? };
    for step in plan_with_terms(&stations, 3, &terms, &model)?.steps {
        println!("By modules: {:?} saves {}", step.exchange, step.saving);
    }
    Ok(())
}
```

It prints:

```text
Step: Bike { from: 0, to: 1 } saves 1.000000
Step: OccupiedDock { from: 0, to: 1 } saves 1.000000
Step: OccupiedDock { from: 0, to: 1 } saves 1.000000
Sheet: 1 x Bike { from: 0, to: 1 }
Sheet: 2 x OccupiedDock { from: 0, to: 1 }
By modules: Bike { from: 0, to: 1 } saves 1.000000
By modules: Module { from: 0, to: 1, docks: 3, bikes: 3 } saves 3.000000
```

A plan also has `saving_by_docks_moved`, `opened_sites`, `starting_stations`, the final `stations`, `failures_before` and `failures_after`. A job has `docks_moved()` and `bikes_moved()`.

`plan_with_terms` takes three **terms**, whose defaults give the same plan as `plan`.

| Term | Range | Default | What it does |
|-|-|-|-|
| `module_size` | 1 to 12 | 1 | Each dock job moves this many docks. A remainder of the budget that's too small for a module goes unused. |
| `most_sites` | 0 or more, or `None` | `None` | A site is **opened** when docks are first added or removed there. A job that would open too many is passed over. |
| `least_saving` | 0.000004 or more | 0.000004 | A job is only listed if it saves this many riders. |

Planning fails with `BadTerm` if a term is out of range, and with `BadStation` if a station starts outside its limits or has more bikes than docks. It fails with `BadEstimate` if either number in an answer is even slightly negative or is a NaN, or they total over a billion, and with `TooManyFailures` if the city's total is over about nine trillion. Your model's own error comes back as the `cause` of an `Error::Call`.

The small caller in hosts/rust plans a made-up city with a sample model. It takes a budget and any terms, and with `--sheet` it prints only the sheet.

    cargo run --manifest-path hosts/rust/Cargo.toml -- 9 --module-size 3 --most-sites 3 --least-saving 0.25

## How it chooses

A job is **on offer** if the stations' limits, the budget and the terms allow it, and no station would both give and take docks in one plan. Bikes may go both ways.

Each step is the bike on offer that saves most or, if no bike meets the least saving, the dock job that saves most. A tie goes to fewer stops, then to fewer bikes, then to the giver that started with most docks to spare, and then to the taker that started with most room. The list ends when nothing on offer meets the least saving.

This is the method of Freund, Henderson and Shmoys, in "Minimizing Multimodular Functions and Allocating Capacity in Bike-Sharing Systems". If your model replays the same riders through the day for every question, `plan` gives the best layout for each budget, apart from rounding and jobs too small to list.

**The list doesn't look ahead,** so with any other model, or other terms, a better layout may exist.

- A limit on sites can leave much of the budget and benefit unused. To try other sites, set both of a station's limits to its docks. With 24 docks and 4 sites, the small caller's city turns away 53.31 riders, but 39.75 with Playa held at 12.
- With modules, even an empty list doesn't mean that no layout is better. A module that saves nothing until bikes are brought to it is never listed.
- The least saving applies to each single bike, so a high one can make a module do the work of a few bike jobs.

## Your model

The model is asked up to 2n + 5 questions about each station at the start, where n is the module size, and then only about the stations that each job changes. Nothing is asked twice, so it may be slow. An answer's rentals and returns are added, and rounded to a millionth of a rider. Apart from the model's time, 1,000 stations take about 20 ms, and 100,000 take about 5 s and 240 MB.

**If your model samples, give a station the same sampled days for every question,** for example by seeding from its position. Answers are taken as exact, so otherwise the plan takes luck for benefit, and stops early. In one trial, the best plan saved 579 riders a day. With 30 fresh days for each question, the plan showed 339 and really saved 138. With the same 30 days, it showed 591 and saved 570.

## The sheet and its limits

Jobs are alike when they have the same kind, the same stations in the same roles, and the same load. Alike jobs share a line, which stands where the first of them does, and the crew finishes each line before the next.

- A job takes a further line where one line would break a station's limits, as when bikes have to wait for the module that makes room for them.
- The sheet's order isn't the plan's, so it shows no savings, and the benefit is only promised once it's finished. An unfinished sheet can even turn away more riders than today.
- Jobs in opposite directions don't cancel, so the crew may carry more bikes than the final layout needs.
- You may cut `steps` short or edit them, since the sheet is made from those and `starting_stations` alone. It fails with `BadPlan` if they can't be done in their order, or a module carries more bikes than it has docks. A module with no docks, or over 12 docks or bikes, is refused first, as an `Error::Call` that names the number.
- A sheet usually takes about 1 ms for 1,000 stations. If it needs further lines and a depot is on many of its lines, it takes up to 0.1 s, or about three minutes for 100,000 stations.

## What's proved

The proofs take your model's rounded answers as the truth, and don't cover a call that's cut short by a panic or by your model's own error. These hold for every plan, on any terms:

- After every trip, no dock or bike has been added or lost, and each station is within its site limits and has no more bikes than docks.
- The steps keep to the budget, whole modules and the limit on sites. No station both gives and takes docks, so no opened site ends with the docks that it started with.
- Each step is chosen, and the list ends, as "How it chooses" says. It isn't proved that the final layout is the best.
- Each step saves just what it shows, which is at least the least saving. The plan's totals, stations and opened sites (in order of opening, giver first) are right too. Item n of `saving_by_docks_moved` is what you save by following the list as far as n docks allow.
- Planning fails with `BadTerm`, `BadStation` or `BadEstimate` just when that's the first fault that it meets, and names the term, the station or the answer. The first two come before any question to the model.
- A city whose total is too large gets no plan, and no other city gets `TooManyFailures`.
- The model is never asked the same thing twice, and after a job it's only asked about that job's stations. Each question has numbers that the site allows, within one job of the station's own.
- Planning ends, as long as your model answers.

These hold for the sheet of any plan, even an edited one:

- Making it ends, and asks the model nothing. It fails with `BadPlan` just as described above, and never for a plan that's unedited or only cut short.
- It has each of the plan's jobs just once and no other, has no empty line, and leaves the stations as the steps do. They're within their limits after every trip.
- Alike jobs all share one line, where the first of them stands, whenever that whole sheet would keep those limits.

**It isn't proved that a call never panics.** It is proved that the library's own indexes are in range, that its sums of failures don't overflow, and that its three calls of `panic` can't be reached. But Stet's sorted map panics at 2^48 entries, which a proof can't rule out, and only tests would catch a `panic` that's added later. Rust would get either as an error.

The exact claims are in docks.stet, and on `new` and `carry_out` in src/network.stet. They use the definitions in src/rules/ and src/demand.stet, and rely on the claims of Stet's own libraries. `stet prove --thorough` checks them.

## What's only tested

- A model that replays riders gets the best layout from `plan`. Cities of up to five stations are compared with a search of every layout.
- A smaller budget gives the start of the same list. A limit on sites that the plan keeps anyway changes nothing.
- Rounding changes an answer by at most 0.625 millionths, so each step lowers the unrounded failures too.
- On a sheet that needs further lines, each job's first line keeps its place, and no further line could be moved up into an earlier one.
- The Rust binding, the sample model, the small caller and the example above work, and plans and sheets for 1,000 stations are checked from Rust.

`stet test --thorough --scripts` runs every test. Each module's tests are beside it, tests/ has a file for each rule, and the Rust tests are in hosts/rust/tests.
