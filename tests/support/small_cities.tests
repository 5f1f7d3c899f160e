// Cities that are small enough to work out by hand, and short ways to plan them and read the
// result.

import /docks { Plan, plan_with_terms }
import /src/demand { Demand, Failures, Need, Question, Shortages }
import /src/exchange { Exchange }
import /src/station { Station }
import /src/terms { Terms }

pub data Site { station: Station, need: Need }

pub fn site(docks: u32, bikes: u32, limits: (u32, u32), need: Need = Need {}) -> Site {
  Site { station: Station { docks, bikes, min_docks: limits.0, max_docks: limits.1 }, need }
}

pub fn stations_of(sites: [Site]) -> List<Station> { sites.map(site => site.station) }

pub fn model_of(sites: [Site]) -> Shortages { Shortages { needs: sites.map(site => site.need) } }

pub fn plan_for(sites: [Site], dock_budget: u32, terms: Terms) -> Plan {
  with Demand = model_of(sites) { plan_with_terms(stations_of(sites), dock_budget, terms) }
}

// What the model is asked for that plan, in order.
pub fn questions_for(sites: [Site], dock_budget: u32, terms: Terms) -> List<Question> {
  with Demand = model_of(sites) {
    earlier = Demand.estimate.calls.size
    _ = plan_with_terms(stations_of(sites), dock_budget, terms)
    Demand.estimate.calls[earlier..].map(
      call => (call.args.station, call.args.docks, call.args.bikes)
    )
  }
}

pub fn jobs(planned: Plan) -> List<(Exchange, Failures)> {
  planned.steps.map(step => (step.exchange, step.saving))
}

pub fn opened(planned: Plan) -> List<(Size, u32, u32)> {
  planned.opened_sites.map(site => (site.station, site.docks_before, site.docks_after))
}

pub fn lines(planned: Plan) -> List<(Int, Exchange)> {
  planned.sheet().map(line => (Int(line.times), line.exchange))
}

pub const twos = Terms { module_size: 2 }
pub const threes = Terms { module_size: 3 }

pub const one_taker = [site(10, 5, (4, 10)), site(4, 2, (4, 10), Need { bikes: 4, empty_docks: 5 })]

pub const two_takers = [
  site(12, 0, (3, 12)),
  site(3, 0, (3, 12), Need { empty_docks: 7, weight: 3.0 }),
  site(3, 0, (3, 12), Need { empty_docks: 6, weight: 2.0 }),
]

pub const bikes_apart = [
  site(4, 0, (2, 4)),
  site(2, 2, (2, 2)),
  site(2, 2, (2, 4), Need { bikes: 4 }),
]

pub const small_gain = [
  site(6, 1, (3, 6)),
  site(3, 0, (3, 3), Need { bikes: 1, weight: 0.5 }),
  site(3, 0, (3, 6), Need { empty_docks: 6 }),
]

pub const one_way = [site(4, 2, (2, 4)), site(2, 0, (2, 4), Need { empty_docks: 4 })]

pub const bikes_only = [
  site(6, 5, (6, 6)),
  site(6, 0, (6, 6), Need { bikes: 3, weight: 2.0 }),
  site(6, 0, (6, 6), Need { bikes: 1 }),
]
