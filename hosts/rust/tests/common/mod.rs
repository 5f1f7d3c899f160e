//! The stations and models that several files of tests use.

// Each file of tests builds its own copy of this module, and uses only some of it.
#![allow(dead_code)]

use std::{cell::RefCell, collections::HashSet};
use stet_docks::{stet::BoxError, Demand, Estimate, Station};
use summer::{Model, Rates};

pub const HALF_FULL: Station = Station { docks: 10, bikes: 5, min_docks: 5, max_docks: 20 };

/// Makes a model of a closure that gives the failures, and checks that no question is repeated.
struct AskedOnce<F> {
    failures: F,
    asked: RefCell<HashSet<(usize, u32, u32)>>,
}

pub fn asked_once(failures: impl Fn(usize, u32, u32) -> f64) -> impl Demand {
    AskedOnce { failures, asked: RefCell::default() }
}

impl<F: Fn(usize, u32, u32) -> f64> Demand for AskedOnce<F> {
    fn estimate(&self, station: usize, docks: u32, bikes: u32) -> Result<Estimate, BoxError> {
        assert!(self.asked.borrow_mut().insert((station, docks, bikes)));
        Ok(Estimate { failed_rentals: (self.failures)(station, docks, bikes), failed_returns: 0.0 })
    }
}

pub struct Random(pub u64);

impl Random {
    pub fn below(&mut self, limit: u32) -> u32 {
        self.0 = self.0.wrapping_mul(6364136223846793005).wrapping_add(1);
        (self.0 >> 33) as u32 % limit
    }
}

pub fn random_city(size: usize) -> (Vec<Station>, Model) {
    let mut random = Random(1);
    let (stations, rates) = (0..size)
        .map(|_| {
            let docks = 10 + random.below(25);
            let station = Station {
                docks,
                bikes: random.below(docks + 1),
                min_docks: docks - random.below(10),
                max_docks: docks + random.below(10),
            };
            let mut hourly = || [(); 3].map(|_| f64::from(random.below(60)) / 10.0);
            (station, Rates { rentals: hourly(), returns: hourly() })
        })
        .unzip();
    (stations, Model(rates))
}
