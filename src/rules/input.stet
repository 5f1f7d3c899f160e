// Which terms and stations are refused.

part of rules

pub spec fn bad_term_in(terms: Terms) -> BadTerm? {
  if terms.module_size < 1 or terms.module_size > 12 { return :module_size }
  if terms.least_saving.units < 4 { :least_saving } else { none }
}

// The station at this index is the first that breaks its limits, and it has this flaw.
pub spec fn is_first_flaw(stations: [Station], first: Size, flaw: Flaw) -> Bool {
  first < stations.size and has_flaw(stations[first], flaw) and every index in 0..=first {
    site_allows(stations, index, stations[index].docks, stations[index].bikes) == (index < first)
  }
}

spec fn has_flaw(station: Station, flaw: Flaw) -> Bool {
  match flaw {
    :too_few_docks => station.docks < station.min_docks
    :too_many_docks => station.docks > station.max_docks
    :too_many_bikes => station.bikes > station.docks
  }
}
