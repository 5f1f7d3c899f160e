[package]
name = "summer"
version = "0.1.0"
edition = "2021"

[dependencies]
stet_docks = { path = "../../dist/rust" }

# The tests run the demand model for a whole city.
[profile.test]
opt-level = 2
