// The steps that a plan has listed so far, and what they've saved and spent.

import /docks { Step }
import ./demand { Failures, Model }
import ./exchange { Exchange }
import ./network { Network, Offer }
import ./rules {
  Stock, after_exchange, after_first_trip, after_jobs, docks_in, docks_moved_by, has_best_steps,
  is_among, is_best_after, is_safe_order, is_within_limits, jobs_of, keeps_each_role,
  keeps_to_allowed_sites, keeps_totals_and_limits, keeps_totals_and_limits_midway,
  keeps_whole_modules, layout_of, moves_whole_modules, opened_by, opens_what_it_changes, reverses,
  saved_by, saves_as_listed, saving_of, shows_each_role, terms_allow,
}
import ./station { Station }
import ./terms { Terms }

pub type WorkList {
  // The stations as they were given.
  pub readonly start: [Station],
  pub readonly dock_budget: u32,
  pub readonly terms: Terms,
  pub readonly steps: List<Step>,
  pub readonly total_saving: Failures,
  docks_left: u32,
}
  claim @terms.flaw() is none and @total_saving >= 0
  claim @docks_left == @dock_budget - docks_moved_by(@steps)
  claim keeps_totals_and_limits(@start, @steps) and keeps_totals_and_limits_midway(@start, @steps)
  claim every done in 0..=@steps.size { is_safe_order(@start, jobs_of(@steps[..done])) }
  claim moves_whole_modules(@start, @steps, @terms.module_size)
  claim keeps_to_allowed_sites(@start, @steps, @terms)
  claim shows_each_role(@layout(), @start, @jobs())

spec fn WorkList.jobs(self) -> [Exchange] { jobs_of(@steps) }

spec fn WorkList.layout(self) -> [Stock] { after_jobs(@start, @jobs()) }

// The network is as these steps leave it.
pub spec fn WorkList.has_led_to(self, network: Network) -> Bool {
  network.starting_stations() == @start
    and network.terms == @terms
    and network.layout() == @layout()
    and network.opened.keys() == opened_by(@jobs())
}

// By this model, each step saves what it shows, and was the best on offer.
pub spec fn WorkList.agrees_with(self, model: Model) -> Bool {
  @total_saving.units == saved_by(model, @start, @steps)
    and saves_as_listed(model, @start, @terms, @steps)
    and has_best_steps(model, @start, @dock_budget, @terms, @steps)
}

// The budget, the terms, one-way docks and the stations' limits all allow this exchange next.
spec fn WorkList.may_go_on_with(self, exchange: Exchange) -> Bool {
  docks_in(exchange) <= @docks_left
    and terms_allow(exchange, @terms, opened_by(@jobs()))
    and not reverses(exchange, @layout(), @start)
    and is_among(exchange, @start.size)
    and is_within_limits(after_first_trip(@layout(), exchange), @start)
    and is_within_limits(after_exchange(@layout(), exchange), @start)
}

pub fn WorkList.new(start: [Station], dock_budget: u32, terms: Terms) -> WorkList {
  proved require terms.flaw() is none, is_within_limits(layout_of(start), start)

  WorkList { start, dock_budget, terms, steps: [], total_saving: 0, docks_left: dock_budget }
}

pub fn WorkList.may_move_a_module(self) -> Bool { @docks_left >= @terms.module_size }

pub fn WorkList.push(edit self, offer: Offer) {
  proved require @may_go_on_with(offer.exchange), offer.saving >= @terms.least_saving
  claim @layout() == after_exchange(old @layout(), offer.exchange)
  claim @total_saving.units == (old @total_saving).units + offer.saving.units
  claim @steps
    == old @steps
      + [Step { exchange: offer.exchange, saving: offer.saving, total_saving: @total_saving }]

  claim every model: Model {
    if (old self).agrees_with(model)
        and offer.saving.units == saving_of(model, old @layout(), offer.exchange)
        and is_best_after(model, @start, @dock_budget, @terms, old @steps, offer) {
      @agrees_with(model)
    }
  }

  Offer { exchange, saving } = offer
  proof keeps_whole_modules(@layout(), exchange, @start, @terms.module_size)
  proof opens_what_it_changes(@layout(), exchange, @start, opened_by(@jobs()))
  proof keeps_each_role(@layout(), @start, @jobs(), exchange)
  @docks_left -= exchange.docks_moved()

  // `plan_with_terms` proves that this fits. That rests on the model's calls, so it doesn't count
  // as a proof of a plain sum's guard.
  @total_saving = @total_saving.checked_add(saving)
    else panic("no more can be saved than there was to begin with")
  @steps.push(Step { exchange, saving, total_saving: @total_saving })
  prove @jobs() == old @jobs() + [exchange]
  prove @layout() == after_exchange(old @layout(), exchange)
}

pub proof fn WorkList.best_offer_is_best_step(self, network: Network, chosen: Offer?) {
  require @has_led_to(network), network.has_nothing_better(chosen, @may_move_a_module())
  claim every model: Model {
    if network.agrees_with(model) {
      is_best_after(model, @start, @dock_budget, @terms, @steps, chosen)
    }
  }

  network.best_quote_is_best_choice(
    chosen,
    docks_moved_by(@steps) + @terms.module_size <= @dock_budget,
  )
}
