#!/bin/sh
# Builds the library as a crate, and runs the Rust caller and its tests.
set -eu

stet build --lib rust docks.stet -o dist/rust
cd hosts/rust
cargo test --offline --quiet
last_line=$(cargo run --offline --quiet -- 8 | tail -n 1)
test "$last_line" = "Riders turned away a day: 84.20 now, 50.20 afterward"
