// Shows that an exchange changes docks only by whole modules, only at the sites that it opens, and
// only one way at each.

part of rules

pub proof fn keeps_whole_modules(
  layout: [Stock],
  exchange: Exchange,
  stations: [Station],
  module_size: u32,
) {
  require is_made_of_modules(exchange, module_size)
  require has_changed_by_modules(layout, stations, module_size)
  require is_within_limits(after_exchange(layout, exchange), stations)
  claim has_changed_by_modules(after_exchange(layout, exchange), stations, module_size)
}

pub proof fn opens_what_it_changes(
  layout: [Stock],
  exchange: Exchange,
  stations: [Station],
  opened: [Size],
) {
  require has_changed_only_at(layout, stations, opened)
  require is_within_limits(after_exchange(layout, exchange), stations)
  claim has_changed_only_at(
    after_exchange(layout, exchange),
    stations,
    opened_after(opened, exchange),
  ) by {
    cases exchange
  }
}

// The stations with fewer docks than at the start are those that gave some, and those with more
// took some. Each opened site is one or the other.
pub spec fn shows_each_role(layout: [Stock], stations: [Station], jobs: [Exchange]) -> Bool {
  opaque

  every index: Size {
    gained = docks_gained(layout, stations, index)
    gives_docks(jobs, index) == (gained < 0)
      and takes_docks(jobs, index) == (gained > 0)
      and opened_by(jobs).has(index) == (gained != 0)
  }
}

pub proof fn keeps_each_role(
  layout: [Stock],
  stations: [Station],
  jobs: [Exchange],
  next: Exchange,
) {
  spec after = after_exchange(layout, next)

  require shows_each_role(layout, stations, jobs), layout.size == stations.size
  require is_among(next, layout.size), not reverses(next, layout, stations)

  claim shows_each_role(after, stations, jobs + [next])

  prove every index: Size {
    more = docks_gained(after, stations, index) - docks_gained(layout, stations, index)
    (more < 0) == (giver_in(next) == index) and (more > 0) == (taker_in(next) == index)
  }
}
