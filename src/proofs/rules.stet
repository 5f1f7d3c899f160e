// Shows that an exchange changes docks only by whole modules, and only at the sites that it opens.

part of rules

pub proof fn starts_unchanged(stations: [Station], module_size: u32) {
  require module_size > 0
  claim has_changed_by_modules(layout_of(stations), stations, module_size)
  claim has_changed_only_at(layout_of(stations), stations, [])
}

pub proof fn keeps_whole_modules(
  layout: [Stock],
  exchange: Exchange,
  stations: [Station],
  module_size: u32,
) {
  require is_made_of_modules(exchange, module_size)
  require has_changed_by_modules(layout, stations, module_size)
  require is_within_limits(after_exchange(layout, exchange), stations)
  claim has_changed_by_modules(after_exchange(layout, exchange), stations, module_size)
}

pub proof fn opens_what_it_changes(
  layout: [Stock],
  exchange: Exchange,
  stations: [Station],
  opened: [Size],
) {
  require has_changed_only_at(layout, stations, opened)
  require is_within_limits(after_exchange(layout, exchange), stations)
  claim has_changed_only_at(
    after_exchange(layout, exchange),
    stations,
    opened_after(opened, exchange),
  ) by {
    cases exchange
  }
}
