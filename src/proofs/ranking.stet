// Shows that the shortlists have every exchange among the leaders, and that no stop needs a station
// that isn't one.

part of ranking

// The shortlist has every dock move among the leaders, apart from those whose third station is
// still to come.
spec fn Ranking.is_complete_so_far(
  self,
  shortlist: [Exchange],
  bike_givers: [Size],
  bike_takers: [Size],
) -> Bool {
  every exchange: Exchange {
    is_due = match exchange {
      :bike(_, _) | :module(_, _, _, _) => false
      :empty_dock(_, _) | :occupied_dock(_, _) => true
      :dock_then_bike(_, bike_from, _) => bike_givers.has(bike_from)
      :bike_then_dock(_, bike_to, _) => bike_takers.has(bike_to)
    }

    if is_due and @is_among_leaders(exchange) { shortlist.has(exchange) }
  }
}

pub proof fn Ranking.stays_up_to_date(
  self,
  earlier: Ranking,
  outlooks: [Outlook],
  fresh: Outlook,
  was_open: [Size],
  open: [Size],
) {
  require earlier.is_up_to_date(outlooks, was_open)
  require fresh.index < outlooks.size, every index, outlook in outlooks { outlook.index == index }
  require @is_refresh_of(earlier, outlooks[fresh.index], fresh, open.has(fresh.index))
  require every index in was_open { open.has(index) }
  require every index in open { index == fresh.index or was_open.has(index) }
  claim @is_up_to_date(outlooks.with_item_at(fresh.index, fresh), open)
}

pub proof fn Ranking.leaders_exist(self, outlooks: [Outlook], open: [Size]) {
  require @is_up_to_date(outlooks, open)
  claim every change: Change {
    every index: Size {
      if @is_leader(change, index) { index < outlooks.size }
    }
  }
}

// A pool's best station for a change, other than the two that an exchange may be using already.
pub spec fn Ranking.stand_in(
  self,
  pool: Pool,
  change: Change,
  busy: Size,
  also_busy: Size,
) -> Size {
  opaque

  ranks = @by_slot[slot(pool, change.position())].entries()
  place = ranks.find_where(entry => entry.key.index != busy and entry.key.index != also_busy)
    else return 0
  ranks[place].key.index
}

pub proof fn Ranking.stand_in_is_no_worse(
  self,
  outlooks: [Outlook],
  open: [Size],
  pool: Pool,
  change: Change,
  index: Size,
  busy: Size,
  also_busy: Size,
) {
  require @is_up_to_date(outlooks, open), index < outlooks.size, outlooks[index].index == index
  require outlooks[index].saving(change) is not none, index != busy, index != also_busy
  require is_in(pool, index, open)

  spec leader = @stand_in(pool, change, busy, also_busy)
  claim @leads(pool, change, leader) and leader != busy and leader != also_busy
  claim is_in(pool, leader, open)
  claim leader < outlooks.size
    and outlooks[leader].saving(change) is some(best)
    and outlooks[index].saving(change) is some(own)
    and best >= own
    and (best > own or outlooks[leader].leeway(change) >= outlooks[index].leeway(change))

  ranks = @by_slot[slot(pool, change.position())].entries()
  @by_slot[slot(pool, change.position())].is_ascending_when_valid()
  prove every entry in ranks { @has(pool, change, entry.key) }
  prove every entry in ranks {
    entry.key.index < outlooks.size
      and is_in(pool, entry.key.index, open)
      and is_rank_of(outlooks[entry.key.index], change, entry.key)
  }

  // No station is ranked twice, so the first three can't all be busy.
  prove every later in 0..ranks.size {
    every earlier in 0..later {
      ranks[earlier].key.index != ranks[later].key.index and ranks[earlier].key < ranks[later].key
    }
  }

  if rank_of(outlooks[index], change) is some(rank) {
    prove @has(pool, change, rank)
    prove any entry in ranks { entry.key.index == index }
  }
}
