//! A small demand model, which stands in for the city's own.
use stet_docks::{stet::BoxError, Demand, Estimate};

const MINUTES_PER_PERIOD: usize = 5 * 60;

/// How many riders an hour come to a station in the morning, the afternoon and the evening.
#[derive(Clone, Copy)]
pub struct Rates {
    pub rentals: [f64; 3],
    pub returns: [f64; 3],
}

impl Rates {
    /// The model lets at most one rider come each minute.
    fn can_be_modeled(&self) -> bool {
        let mut periods = self.rentals.into_iter().zip(self.returns);
        periods
            .all(|(rentals, returns)| rentals >= 0.0 && returns >= 0.0 && rentals + returns <= 60.0)
    }
}

/// Each station's rates, in the same order as the stations that are planned.
pub struct Model(pub Vec<Rates>);

impl Demand for Model {
    /// Follows the chance of each number of parked bikes through the day, a minute at a time.
    fn estimate(&self, station: usize, docks: u32, bikes: u32) -> Result<Estimate, BoxError> {
        let rates =
            self.0.get(station).ok_or_else(|| format!("no demand data for station {station}"))?;
        if !rates.can_be_modeled() {
            let limits = "must be at least 0, and add up to at most 60 riders an hour";
            return Err(format!("station {station}'s rates {limits}").into());
        }

        let full = docks as usize;
        let mut chances = vec![0.0; full + 1];
        chances[bikes as usize] = 1.0;

        let mut estimate = Estimate { failed_rentals: 0.0, failed_returns: 0.0 };
        for (rentals, returns) in rates.rentals.into_iter().zip(rates.returns) {
            let (rental_chance, return_chance) = (rentals / 60.0, returns / 60.0);
            for _ in 0..MINUTES_PER_PERIOD {
                estimate.failed_rentals += chances[0] * rental_chance;
                estimate.failed_returns += chances[full] * return_chance;
                chances = after_a_minute(&chances, rental_chance, return_chance);
            }
        }
        Ok(estimate)
    }
}

fn after_a_minute(chances: &[f64], rental_chance: f64, return_chance: f64) -> Vec<f64> {
    let full = chances.len() - 1;
    let mut next = vec![0.0; full + 1];
    for (parked, chance) in chances.iter().enumerate() {
        // A rider who is turned away leaves the station as it was.
        next[parked.saturating_sub(1)] += chance * rental_chance;
        next[full.min(parked + 1)] += chance * return_chance;
        next[parked] += chance * (1.0 - rental_chance - return_chance);
    }
    next
}
