use stet_docks::{plan, plan_with_terms, stet::BoxError, Demand, Estimate, Station, Terms};

/// How many riders want a bike from each station.
struct Rentals(Vec<u32>);

impl Demand for Rentals {
    fn estimate(&self, station: usize, _docks: u32, bikes: u32) -> Result<Estimate, BoxError> {
        let turned_away = self.0[station].saturating_sub(bikes);
        Ok(Estimate { failed_rentals: turned_away.into(), failed_returns: 0.0 })
    }
}

fn main() -> Result<(), Box<dyn std::error::Error>> {
    let stations = [
        Station { docks: 20, bikes: 15, min_docks: 10, max_docks: 30 },
        Station { docks: 10, bikes: 9, min_docks: 10, max_docks: 30 },
    ];
    let model = Rentals(vec![3, 14]);

    let planned = plan(&stations, 2, &model)?;
    for step in &planned.steps {
        println!("Step: {:?} saves {}", step.exchange, step.saving);
    }
    for line in planned.sheet()? {
        println!("Sheet: {} x {:?}", line.times, line.exchange);
    }

    let terms = Terms { module_size: 3, most_sites: Some(2), least_saving: "0.25".parse()? };
    for step in plan_with_terms(&stations, 3, &terms, &model)?.steps {
        println!("By modules: {:?} saves {}", step.exchange, step.saving);
    }
    Ok(())
}
