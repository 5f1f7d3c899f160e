# docks

A library for Rust, written in Stet, that reallocates a bike share's docks and morning bikes. You give it the stations, the number of docks that may move, and your demand model. It returns an ordered work list, and shows how the benefit grows with each move. It can also plan by modules of docks, with a limit on the sites that are opened, and gather a plan's alike jobs into a sheet for the crew.

## Try it

    stet release --lib rust docks.stet -o dist/rust
    cargo run --manifest-path hosts/rust/Cargo.toml -- 8

The first line builds the crate. The second runs the small caller in hosts/rust, which moves 8 docks in a made-up city:

    Step  Saves  In all  Job
       1   2.00    2.00  bike from Universidad to Barrio Alto
     ...
      18   1.79   22.51  empty dock from Polígono to Universidad
      19   1.74   24.25  bike from Polígono to Estadio, then its dock from Polígono to Playa
      20   1.72   25.97  dock and its bike from Polígono to Barrio Alto
     ...
    Docks moved  Riders saved a day
              0  20.72
              1  22.51
     ...
              8  34.00

    Riders turned away a day: 84.20 now, 50.20 afterward

Options set the terms of the works, and then the opened sites are printed too:

    cargo run --manifest-path hosts/rust/Cargo.toml -- 9 --module-size 3 --most-sites 3 --least-saving 0.25

     ...
      15   0.36   20.40  bike from Plaza Mayor to Estadio
      16   5.16   25.56  3 docks with 0 bikes from Polígono to Universidad
      17   4.88   30.44  3 docks with 3 bikes from Polígono to Barrio Alto
     ...
    Docks now  Afterward  Site opened
           24         18  Polígono
           16         19  Universidad
           16         19  Barrio Alto

With `--sheet`, anywhere after the budget, it prints only the crew's sheet:

    cargo run --manifest-path hosts/rust/Cargo.toml -- 8 --sheet

    Times  Job
        6  bike from Universidad to Barrio Alto
        2  bike from Playa to Barrio Alto
        4  bike from Playa to Polígono
      ...
        1  bike from Polígono to Estadio, then its dock from Polígono to Playa
        2  dock and its bike from Polígono to Barrio Alto
      ...

## Call it

Add `stet_docks = { path = "dist/rust" }` to your dependencies, and implement `Demand`. A station is named by its position in the list.

```rust
use stet_docks::{plan, stet::BoxError, Demand, Estimate, Station};

/// How many riders want a bike from each station.
struct Rentals(Vec<u32>);

impl Demand for Rentals {
    fn estimate(&self, station: usize, _docks: u32, bikes: u32) -> Result<Estimate, BoxError> {
        let turned_away = self.0[station].saturating_sub(bikes);
        Ok(Estimate { failed_rentals: turned_away.into(), failed_returns: 0.0 })
    }
}

fn main() -> Result<(), Box<dyn std::error::Error>> {
    let stations = [
        Station { docks: 20, bikes: 15, min_docks: 10, max_docks: 30 },
        Station { docks: 10, bikes: 9, min_docks: 10, max_docks: 30 },
    ];
    let plan = plan(&stations, 2, &Rentals(vec![3, 14]))?;
    for step in &plan.steps {
        println!("{:?} brings the saving to {}", step.exchange, step.total_saving);
    }
    Ok(())
}
```

Beside `steps`, a plan has `saving_by_docks_moved`, `opened_sites`, the `starting_stations` that it was given, the final `stations`, `failures_before` and `failures_after`.

`plan` fails with `BadStation` if a station already breaks its limits, with `BadEstimate` if an answer is negative, isn't a number or totals over a billion, and with `TooManyFailures` if the city's total is over about nine trillion. An error from your model comes back as the `cause` of an `Error::Call`.

## Plan by modules and sites

`plan_with_terms` takes three terms beside the budget. Their defaults give the same plan as `plan`.

```rust
let terms = Terms { module_size: 3, most_sites: Some(20), least_saving: "0.25".parse()? };
let plan = plan_with_terms(&stations, 90, &terms, &model)?;
for site in &plan.opened_sites {
    println!("station {}: {} docks to {}", site.station, site.docks_before, site.docks_after);
}
```

| Term | Range | Default | What it does |
|-|-|-|-|
| `module_size` | 1 to 12 | 1 | A dock job moves one module, with any number of the giver's bikes from none to a full load. The budget still counts docks, and a remainder too small for a module goes unused. |
| `most_sites` | 0 or more, or `None` | `None` | A site is opened when docks are first added or removed there, and it stays open. A job that would open too many is passed over. Moving only bikes opens nothing. |
| `least_saving` | 0.000004 or more | 0.000004 | A job is only listed if it saves this many riders. |

A term outside its range fails with `BadTerm`, which names it, before the stations are checked or the model is asked anything.

With modules of two or more, each dock job is an `Exchange::Module { from, to, docks, bikes }`, and none involves three stations. Modules of one keep the exchanges that `plan` lists. Any exchange has `docks_moved()` and `bikes_moved()`. In `saving_by_docks_moved`, the items between whole modules repeat.

**With these terms, a better layout may exist,** whatever the model. Each job is the best on offer at its turn, but the list doesn't look ahead. In the run under "Try it", the first dock job opens a giver that has only two modules to spare, and the third module of the budget goes unused.

- **A limit on sites can leave much of the budget and benefit unused.** To try other sites, set both of a station's limits to its docks. With 24 docks and 4 sites, the small caller's city turns away 53.31 riders, but 39.75 with Playa held at 12.
- **With modules, an empty list doesn't mean that no layout is better.** A module that saves nothing until bikes are brought to it is never listed.
- **The least saving applies to each single bike,** so a high one can make a module do the work of a few bike moves.

## Give the crew a sheet

Any plan has a sheet, whose lines each have a job and how many times to do it. The crew finishes each line before it starts the next.

```rust
for line in plan.sheet()? {
    println!("{} times {:?}", line.times, line.exchange);
}
```

Jobs are alike when they're of the same kind, have the same stations in the same roles, and move the same numbers of docks and bikes. Alike jobs share a line, which stands where the first of them does. Jobs in opposite directions don't cancel, and the crew may carry more bikes than the final layout needs.

**A job takes a further line where one line couldn't be done.** Say a plan fills a station's only dock with a bike, adds a module, and brings two more bikes from the same giver. One line would bring three bikes to one dock, so the sheet has the bike, the module, and then the two bikes. The small caller has such a line with `12 --module-size 12 --sheet`.

The sheet shows no savings, and the model is asked nothing for it. A crew can stop anywhere with every station within its limits, but the order isn't the plan's, so the plan's benefit is only promised for a finished sheet. An unfinished one can even turn away more riders than today.

The sheet is for the `steps` that the plan has now, starting from its `starting_stations`. Its final `stations` play no part. So you may cut `steps` short, which is never refused, or edit them. The sheet fails with `BadPlan` if the steps can't be done in their order, or a module carries more bikes than it has docks. A module with no docks, or with more than 12 docks or bikes, is refused before that, as an `Error::Call` that names the number.

The sheet takes about 1 ms for 1,000 stations, and about 50 ms for 100,000. It's slower if it needs further lines and one station, such as a depot, is on many of its lines: under 0.1 s for 1,000 stations, but about three minutes for 100,000.

## How it chooses

An exchange moves a bike, an empty dock or an occupied dock. It can also involve three stations, where a dock and its bike come from different places or go to different ones. Each step moves the bike that saves most or, if no bike alone would help, the dock job that saves most. A tie goes to fewer stops, and then to fewer bikes carried. Among dock jobs, it next goes to the giver of docks that had most to spare at the start (its docks less its lower limit), and then to the taker that had most room (its upper limit less its docks). Only docks count against the budget.

A station that has taken docks never gives any in the same plan, and one that has given docks never takes any. Such a job is passed over on any terms, even if the plan then saves less. Bikes may go both ways.

The model is asked up to seven questions about each station at the start (with modules of n docks, 2n + 5), and then only about the stations that each exchange touches. It's never asked the same thing twice, so it may be slow. Its answers are rounded to a millionth of a rider, and an exchange has to save at least four millionths, which is more than that rounding could account for.

This is the method of Freund, Henderson and Shmoys, in "Minimizing Multimodular Functions and Allocating Capacity in Bike-Sharing Systems". If your model counts the riders turned away as they arrive through the day, with the same demand for every question, `plan` gives the best layout for each budget, apart from that rounding and any exchanges too small to list. With any other model every step still lowers the answers that were given, but a better layout may exist.

**If your model samples, give a station the same sampled days for every question,** for example by seeding from its position. Otherwise the plan takes luck for benefit, and stops once each station holds a lucky answer. In a trial with 100 stations and 200 docks to move, the best plan saved 579 riders a day. With 30 fresh days for each question, the plan moved only 46 docks, showed 339 and really saved 138. With the same 30 days, it showed 591 and saved 570.

Apart from the model's time, 1,000 stations take about 20 ms with no limit on docks, and 100,000 take about 5 s and 240 MB. With modules of three and at most 500 sites, 1,000 stations take about 15 ms.

## What's proved, and what's tested

The proofs cover `plan`, `plan_with_terms` on any terms, and `sheet`. They're about calls that return a result or one of the errors named here, and not those cut short by a panic or by your model's own error. "Failures" are your model's answers, with rentals and returns added and rounded to a millionth.

These are proved for every plan that's returned:

- No dock or bike is added or lost, and each station is within its site limits and has no more bikes than docks. That holds after every step, and between the two trips of an exchange among three stations.
- The steps move no more docks than the budget, and lead from `starting_stations`, which are the ones you gave, to the plan's `stations`, whose site limits are unchanged.
- Each dock job moves just one module, with at most a full load of bikes, so a station's docks only change by whole modules.
- No more sites are opened than the limit, and docks change nowhere else. `opened_sites` lists just those sites, in order and giver first, with their docks before and after.
- No station both gives and takes docks, and no opened site ends with the docks that it started with.
- Every step lowers the failures by just the saving that's shown, which is at least the least saving. The running totals, and the failures before and after, are right too.
- Item n of `saving_by_docks_moved` is what you save by following this list as far as n docks allow.
- Every step is the best single job that the stations' limits, the terms, the budget and the rule against both giving and taking docks allow: the bike that saves most or, if no bike meets the least saving, the dock job that saves most. A tie goes to fewer stops, then to fewer bikes, then to the giver that had most docks to spare at the start, and then to the taker that had most room. The list ends only when no allowed job meets the least saving. It isn't proved that the final layout is the best one.

These are proved about errors, and about what your model is asked:

- Planning fails with `BadTerm` exactly when a term is out of range. It names that term, and asks the model nothing.
- It fails with `BadStation` exactly when the terms are in range and a station breaks its limits. It names the first such station and a flaw that it really has, and asks the model nothing.
- It fails with `BadEstimate` exactly when the model gave a bad answer, and it reports that question and answer.
- It fails with `TooManyFailures` only if the city's total at the start is over 9,223,372,036,854.775807. No plan is returned for such a city.
- The model is only asked about numbers that a station's site allows, and never the same thing twice.
- After its first questions about the whole city, it's only asked about the stations that the latest job changed. Each question is about a station as it then stands, or as one more job would leave it, whether or not that job is on offer.
- Planning always ends, as long as your model answers.

These are proved for the sheet of any plan, even one that's been edited:

- Making it ends, and asks the model nothing.
- It fails with `BadPlan` exactly when the steps can't be done in their order from `starting_stations`, or a module carries more bikes than it has docks. That never happens to a plan that's as it was returned, or only cut short.
- It has every job of the plan just once and no other, and no line is done zero times. A crew that finishes it leaves the stations as the steps do.
- As the crew works down it from `starting_stations`, each station is within its site limits and has no more bikes than docks, after every trip.
- Alike jobs all share one line, where the first of them stands, whenever that whole sheet would keep those limits.

These are only tested:

- On a sheet that needs further lines, each job's first line keeps its place, and no further line could be moved up into an earlier one.
- Rounding changes an answer by at most 0.625 millionths (a half, plus the error of the floats), and each step lowers the unrounded failures too.
- A smaller budget gives the start of the same list, so item n of `saving_by_docks_moved` is also what a budget of n would save. A limit on sites that the plan keeps anyway changes nothing.
- A model that replays riders gets the best layout for its budget from `plan`, even if it averages several days or weights the failed returns. Cities of up to five stations are compared with a search of every layout.
- The Rust binding, the sample model and the small caller work. For 1,000 stations, test/hosts.sh replays a plan against the unrounded model, searches for a better job at each step (also with modules of three and a limit on sites), and works down sheets.

**It isn't proved that a call never panics.** It is proved that the library's own indexes are in range, that its sums of failures don't overflow, and that its three calls of `panic` can't be reached. But Stet's sorted map panics at 2^48 entries, which a proof can't rule out, and only tests would catch a call of `panic` that's added later. Rust would get either as an error.

To check the wording, read the claims in docks.stet, and those about the model's questions on `new` and `carry_out` in src/network.stet. The rules that they use are defined in src/rules.stet and src/demand.stet, apart from the planner's code. The proofs rely on the claims of Stet's own libraries.
