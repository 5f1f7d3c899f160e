#!/bin/sh
# Builds the library as a crate, and runs the Rust caller, its tests and README.md's example.
set -eu

stet build --lib rust docks.stet -o dist/rust
cd hosts/rust
cargo test --offline --quiet
last_line=$(cargo run --offline --quiet -- 8 | tail -n 1)
test "$last_line" = "Riders turned away a day: 84.20 now, 50.20 afterward"

# README.md shows the example just as it is, and just what it prints.
readme_block() { sed -n '/^```'"$1"'$/,/^```$/p' ../../README.md | sed '1d;$d'; }
test "$(readme_block rust)" = "$(cat examples/two_stations.rs)"
test "$(readme_block text)" = "$(cargo run --offline --quiet --example two_stations)"
