// How docks may move: within the budget, in whole modules, at few enough sites, and one way at
// each.

part of rules

pub spec fn docks_moved_by(steps: [Step]) -> Int { steps.sum(step => docks_in(step.exchange)) }

// Each job is one that modules of this size allow, and wherever the crew stops, no station is left
// with part of one.
pub spec fn moves_whole_modules(stations: [Station], steps: [Step], module_size: u32) -> Bool {
  (every step in steps { is_made_of_modules(step.exchange, module_size) })
    and every done in 0..=steps.size {
      has_changed_by_modules(after_jobs(stations, jobs_of(steps[..done])), stations, module_size)
    }
}

// It moves just a bike, or else just one module, which is at most full. Only modules of one can go
// among three stations, and they're never written as a `module`.
pub spec fn is_made_of_modules(exchange: Exchange, module_size: Int) -> Bool {
  match exchange {
    :bike(_, _) => true
    :empty_dock(_, _) | :occupied_dock(_, _) => module_size == 1
    :dock_then_bike(_, _, _) | :bike_then_dock(_, _, _) => module_size == 1
    :module(_, _, docks, bikes) => module_size > 1 and docks == module_size and bikes <= docks
  }
}

pub spec fn has_changed_by_modules(layout: [Stock], stations: [Station], module_size: u32) -> Bool {
  opaque

  module_size > 0 and layout.size == stations.size and every index, stock in layout {
    (stock.docks - stations[index].docks).floor_mod(module_size) == 0
  }
}

// Wherever the crew stops, it hasn't opened too many sites, or changed the docks anywhere else.
pub spec fn keeps_to_allowed_sites(stations: [Station], steps: [Step], terms: Terms) -> Bool {
  every done in 0..=steps.size {
    jobs = jobs_of(steps[..done])
    allows_sites(terms, opened_by(jobs).size)
      and has_changed_only_at(after_jobs(stations, jobs), stations, opened_by(jobs))
  }
}

// The stations that have been opened once this exchange is done too, in order of opening.
pub spec fn opened_after(opened: [Size], exchange: Exchange) -> [Size] {
  giver = giver_in(exchange) else return opened
  taker = taker_in(exchange) else return opened
  with_site(with_site(opened, giver), taker)
}

pub spec fn with_site(opened: [Size], index: Size) -> [Size] {
  if opened.has(index) { opened } else { opened + [index] }
}

pub spec fn opened_by(jobs: [Exchange]) -> [Size] {
  last = jobs.last() else return []
  opened_after(opened_by(jobs[..jobs.size - 1]), last)
}

pub spec fn allows_sites(terms: Terms, count: Int) -> Bool {
  most = terms.most_sites else return true
  count <= most
}

// The terms allow this exchange, when these sites are open already.
pub spec fn terms_allow(exchange: Exchange, terms: Terms, opened: [Size]) -> Bool {
  is_made_of_modules(exchange, terms.module_size)
    and allows_sites(terms, opened_after(opened, exchange).size)
}

// Only these stations have a different number of docks than they started with.
pub spec fn has_changed_only_at(layout: [Stock], stations: [Station], opened: [Size]) -> Bool {
  opaque

  layout.size == stations.size
    and every index, stock in layout { stock.docks == stations[index].docks or opened.has(index) }
}

pub spec fn moves_docks_one_way(jobs: [Exchange]) -> Bool {
  every index: Size { not (gives_docks(jobs, index) and takes_docks(jobs, index)) }
}

spec fn gives_docks(jobs: [Exchange], index: Size) -> Bool {
  any job in jobs { giver_in(job) == index }
}

spec fn takes_docks(jobs: [Exchange], index: Size) -> Bool {
  any job in jobs { taker_in(job) == index }
}

// Its giver has more docks than it started with, or its taker has fewer.
pub spec fn reverses(exchange: Exchange, layout: [Stock], stations: [Station]) -> Bool {
  (giver_in(exchange) is some(giver) and docks_gained(layout, stations, giver) > 0)
    or (taker_in(exchange) is some(taker) and docks_gained(layout, stations, taker) < 0)
}

pub spec fn docks_gained(layout: [Stock], stations: [Station], index: Size) -> Int {
  if index >= layout.size or index >= stations.size { return 0 }
  layout[index].docks - stations[index].docks
}
