//! Runs the small caller as a user would.
use std::process::{Command, Output};

const EIGHT_DOCKS: &str = include_str!("eight_docks.txt");

fn run(args: &str) -> Output {
    Command::new(env!("CARGO_BIN_EXE_summer")).args(args.split_whitespace()).output().unwrap()
}

fn printed(args: &str) -> String {
    let output = run(args);
    assert!(output.status.success());
    String::from_utf8(output.stdout).unwrap()
}

#[test]
fn a_budget_alone_prints_no_sites() {
    assert_eq!(printed("8"), EIGHT_DOCKS);
}

#[test]
fn the_default_terms_give_the_same_jobs_and_then_the_sites() {
    let sites = "
Docks now  Afterward  Site opened
       24         18  Polígono
       16         19  Universidad
       12         14  Playa
       16         19  Barrio Alto
       22         20  Estadio
";
    assert_eq!(
        printed("8 --module-size 1 --least-saving 0.000004"),
        EIGHT_DOCKS.to_owned() + sites
    );
}

#[test]
fn each_term_reaches_the_plan() {
    let ending = "
  15   0.36   20.40  bike from Plaza Mayor to Estadio
  16   5.16   25.56  3 docks with 0 bikes from Polígono to Universidad
  17   4.88   30.44  3 docks with 3 bikes from Polígono to Barrio Alto

Docks moved  Riders saved a day
          0  20.40
          1  20.40
          2  20.40
          3  25.56
          4  25.56
          5  25.56
          6  30.44

Riders turned away a day: 84.20 now, 53.75 afterward

Docks now  Afterward  Site opened
       24         18  Polígono
       16         19  Universidad
       16         19  Barrio Alto
";
    let output = printed("9 --module-size 3 --most-sites 3 --least-saving 0.25");
    assert!(output.ends_with(ending), "{output}");
}

#[test]
fn the_last_value_of_a_repeated_option_counts() {
    let ending = "
Riders turned away a day: 84.20 now, 54.30 afterward

Docks now  Afterward  Site opened
       24         18  Polígono
       16         22  Universidad
";
    let output = printed("8 --most-sites 0 --most-sites 2");
    assert_eq!(output, printed("8 --most-sites 2"));
    assert!(output.ends_with(ending), "{output}");
}

#[test]
fn a_limit_on_sites_can_leave_most_of_the_budget_unused() {
    assert_eq!(printed("24 --most-sites 4"), include_str!("four_sites.txt"));
}

#[test]
fn the_sheet_is_printed_alone() {
    let sheet = "\
Times  Job
    6  bike from Universidad to Barrio Alto
    2  bike from Playa to Barrio Alto
    4  bike from Playa to Polígono
    1  bike from Universidad to Polígono
    1  bike from Universidad to Estadio
    2  bike from Plaza Mayor to Estadio
    1  bike from Plaza Mayor to Polígono
    1  empty dock from Polígono to Universidad
    1  bike from Polígono to Estadio, then its dock from Polígono to Playa
    2  dock and its bike from Polígono to Barrio Alto
    1  bike from Polígono to Plaza Mayor, then its dock from Polígono to Universidad
    1  empty dock from Polígono to Playa
    1  empty dock from Estadio to Universidad
    1  dock and its bike from Estadio to Barrio Alto
";
    assert_eq!(printed("8 --sheet"), sheet);
}

#[test]
fn the_sheet_can_be_asked_for_anywhere_among_the_terms() {
    let sheet = "\
Times  Job
    6  bike from Universidad to Barrio Alto
    2  bike from Playa to Barrio Alto
    4  bike from Playa to Polígono
    1  bike from Universidad to Polígono
    1  bike from Universidad to Estadio
    1  bike from Plaza Mayor to Estadio
    1  3 docks with 0 bikes from Polígono to Universidad
    1  3 docks with 3 bikes from Polígono to Barrio Alto
";
    let args = ["9", "--module-size", "3", "--most-sites", "3", "--least-saving", "0.25"];
    for at in 1..=args.len() {
        let args = [&args[..at], &["--sheet"], &args[at..]].concat().join(" ");
        assert_eq!(printed(&args), sheet, "{args}");
    }
}

#[test]
fn bikes_that_a_module_brings_are_passed_on_in_a_further_line() {
    let eight_docks = printed("8 --sheet");
    let heading_and_seven_lines = eight_docks.lines().take(8);
    let sheet: Vec<_> = heading_and_seven_lines
        .chain([
            "    1  12 docks with 6 bikes from Estadio to Universidad",
            "    3  bike from Universidad to Polígono",
            "    2  bike from Estadio to Plaza Mayor",
        ])
        .collect();
    assert_eq!(printed("12 --module-size 12 --sheet"), sheet.join("\n") + "\n");
}

#[test]
fn an_empty_sheet_has_just_its_heading() {
    assert_eq!(printed("8 --least-saving 100 --sheet"), "Times  Job\n");
}

#[test]
fn a_bad_option_is_named_and_no_plan_is_printed() {
    for (args, message) in [
        ("8 --module-size 0", "the module size must be from 1 to 12 docks"),
        ("8 --module-size 13", "the module size must be from 1 to 12 docks"),
        ("8 --least-saving 0.000003", "the least saving must be at least 0.000004 riders"),
        ("8 --least-saving 0.0000045", "--least-saving can't be 0.0000045"),
        ("8 --most-sites -1", "--most-sites can't be -1"),
        ("8 --most-sites", "usage: summer DOCKS"),
        ("8 --sites 3", "usage: summer DOCKS"),
        ("8 --sheet --module-size 0", "the module size must be from 1 to 12 docks"),
        ("8 --most-sites --sheet", "usage: summer DOCKS"),
        ("--sheet 8", "usage: summer DOCKS"),
        ("", "usage: summer DOCKS"),
    ] {
        let output = run(args);
        assert!(output.status.code() == Some(1) && output.stdout.is_empty(), "{args}");
        assert!(String::from_utf8(output.stderr).unwrap().contains(message), "{args}");
    }
}
