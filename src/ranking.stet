// Ranks the stations by what each change would save, so that finding the best exchange doesn't take
// a pass over all of them.

part proofs/ranking

import sorted { SortedMap }
import ./demand { Failures }
import ./exchange { Exchange }
import ./outlook { Outlook }
import ./rules { bikes_in, is_made_of_modules }
import ./station { Change, ModuleSize, Position, max_changes }

// An exchange has at most two other stops, so one of the best three stations for a stop is always
// free to take it, and a fourth is never needed.
const leader_count = 3

// A station's place among those that could take a change. The least comes first, so the largest
// saving leads, and a tie goes to the most leeway, and then to the earlier station.
pub data Rank { negated_saving: Failures, negated_leeway: Int, index: Size }

pub Rank is Ordered

// When few sites are left to open, the best stations of all may be out of reach. So those that are
// open already are ranked among themselves too.
pub type Pool = everywhere | open

// There's a set of ranks for each Pool and Change. Each is a SortedMap, since a SortedSet has no
// claims.
pub type Ranking { by_slot: List<SortedMap<Rank, ()>> }
  claim @by_slot.size == 2 * max_changes
  claim every ranks in @by_slot { ranks.is_valid() }

fn slot(pool: Pool, position: Position) -> Size { Int(pool) * max_changes + position }

pub spec fn Ranking.has(self, pool: Pool, change: Change, rank: Rank) -> Bool {
  @by_slot[slot(pool, change.position())].has(rank)
}

// Returns none if the station can't take this change.
fn rank_of(outlook: Outlook, change: Change) -> Rank? {
  saving = try outlook.saving(change)
  Rank { negated_saving: -saving, negated_leeway: -outlook.leeway(change), index: outlook.index }
}

pub spec fn is_rank_of(outlook: Outlook, change: Change, rank: Rank) -> Bool {
  rank_of(outlook, change) == rank
}

pub spec fn is_in(pool: Pool, index: Size, open: [Size]) -> Bool {
  pool is :everywhere or open.has(index)
}

// Each pool has its stations at the ranks that their outlooks give them, and nothing else.
pub spec fn Ranking.is_up_to_date(self, outlooks: [Outlook], open: [Size]) -> Bool {
  opaque

  every pool: Pool {
    every change: Change {
      every rank: Rank {
        @has(pool, change, rank)
          == (rank.index < outlooks.size
            and is_in(pool, rank.index, open)
            and is_rank_of(outlooks[rank.index], change, rank))
      }
    }
  }
}

pub fn Ranking.new() -> Ranking {
  claim result.is_up_to_date([], [])

  Ranking { by_slot: List.filled_by(2 * max_changes, _ => SortedMap.new()) }
}

pub fn Ranking.add(edit self, pool: Pool, outlook: Outlook) {
  claim every other: Pool {
    every change: Change {
      every rank: Rank {
        @has(other, change, rank)
          == ((old self).has(other, change, rank)
            or (other == pool and is_rank_of(outlook, change, rank)))
      }
    }
  }

  for position in 0..outlook.savings.size {
    invariant every other: Pool {
      every change: Change {
        every rank: Rank {
          @has(other, change, rank)
            == ((old self).has(other, change, rank)
              or (other == pool
                and change.position() < position
                and is_rank_of(outlook, change, rank)))
        }
      }
    }

    ranked = rank_of(outlook, Change.at(position)) else continue
    _ = @by_slot[slot(pool, position)].put(ranked, ())
  }
}

fn Ranking.remove(edit self, pool: Pool, outlook: Outlook) {
  claim every other: Pool {
    every change: Change {
      every rank: Rank {
        @has(other, change, rank)
          == ((old self).has(other, change, rank)
            and not (other == pool and is_rank_of(outlook, change, rank)))
      }
    }
  }

  for position in 0..outlook.savings.size {
    invariant every other: Pool {
      every change: Change {
        every rank: Rank {
          @has(other, change, rank)
            == ((old self).has(other, change, rank)
              and not (other == pool
                and change.position() < position
                and is_rank_of(outlook, change, rank)))
        }
      }
    }

    ranked = rank_of(outlook, Change.at(position)) else continue
    _ = @by_slot[slot(pool, position)].remove(ranked)
  }
}

// Moves a station to the ranks of its new outlook, among the open sites too if it's one of them.
pub fn Ranking.refresh(edit self, stale: Outlook, fresh: Outlook, is_open: Bool) {
  claim @is_refresh_of(old self, stale, fresh, is_open)

  @remove(:everywhere, stale)
  @add(:everywhere, fresh)
  if is_open {
    @remove(:open, stale)
    @add(:open, fresh)
  }
}

pub spec fn Ranking.is_refresh_of(
  self,
  earlier: Ranking,
  stale: Outlook,
  fresh: Outlook,
  is_open: Bool,
) -> Bool {
  opaque

  every pool: Pool {
    every change: Change {
      every rank: Rank {
        had = earlier.has(pool, change, rank)
        @has(pool, change, rank)
          == if pool is :open and not is_open {
            had
          } else {
            (had and not is_rank_of(stale, change, rank)) or is_rank_of(fresh, change, rank)
          }
      }
    }
  }
}

spec fn Ranking.leads(self, pool: Pool, change: Change, index: Size) -> Bool {
  opaque

  ranks = @by_slot[slot(pool, change.position())].entries()
  any place in 0..min(leader_count, ranks.size) { ranks[place].key.index == index }
}

pub spec fn Ranking.is_leader(self, change: Change, index: Size) -> Bool {
  @leads(:everywhere, change, index) or @leads(:open, change, index)
}

pub spec fn Ranking.is_among_leaders(self, exchange: Exchange) -> Bool {
  every stop in exchange.stops() { @is_leader(stop.change, stop.index) }
}

// The best stations of all come first, so a limit on sites doesn't change how ties are broken.
fn Ranking.leaders(self, change: Change) -> List<Size> {
  claim every index: Size { result.has(index) == @is_leader(change, index) }

  var leaders = @leaders_in(:everywhere, change)
  for index in @leaders_in(:open, change) { leaders.push_unique(index) }
  leaders
}

fn Ranking.leaders_in(self, pool: Pool, change: Change) -> List<Size> {
  claim every index: Size { result.has(index) == @leads(pool, change, index) }

  spec ranks = @by_slot[slot(pool, change.position())].entries()
  var leaders = List<Size>()
  for entry in @by_slot[slot(pool, change.position())].iter() {
    invariant leaders.size < leader_count and leaders.size <= ranks.size
    invariant _rest.entries() == ranks[leaders.size..]
    invariant every place, index in leaders { index == ranks[place].key.index }

    leaders.push(entry.key.index)
    if leaders.size == leader_count { break }
  }

  leaders
}

// A few exchanges that include the best way to move just a bike. Some may repeat a station.
pub fn Ranking.bike_shortlist(self) -> List<Exchange> {
  claim every exchange in result { exchange is :bike(_, _) and @is_among_leaders(exchange) }
  claim every exchange: Exchange {
    if exchange is :bike(_, _) and @is_among_leaders(exchange) { result.has(exchange) }
  }

  @pairs(:lose_bike, :gain_bike, (from, to) => :bike(from, to))
}

// A few exchanges that include the best way to move a module. Some may repeat a station.
pub fn Ranking.dock_shortlist(self, module_size: ModuleSize) -> List<Exchange> {
  claim @is_dock_shortlist(result, module_size)

  if module_size == 1 { return @single_dock_shortlist() }

  var shortlist = List<Exchange>()
  for bikes in 0..module_size + 1 {
    invariant every exchange: Exchange {
      if @is_dock_candidate(exchange, module_size) and bikes_in(exchange) < bikes {
        shortlist.has(exchange)
      }
    }

    shortlist += @pairs(
      :lose_module(bikes),
      :gain_module(bikes),
      (from, to) => :module(from, to, module_size, bikes),
    )
  }

  shortlist
}

pub spec fn Ranking.is_dock_shortlist(
  self,
  shortlist: [Exchange],
  module_size: ModuleSize,
) -> Bool {
  (every exchange in shortlist { @is_dock_candidate(exchange, module_size) })
    and every exchange: Exchange {
      if @is_dock_candidate(exchange, module_size) { shortlist.has(exchange) }
    }
}

spec fn Ranking.is_dock_candidate(self, exchange: Exchange, module_size: ModuleSize) -> Bool {
  exchange is not :bike(_, _)
    and is_made_of_modules(exchange, module_size)
    and @is_among_leaders(exchange)
}

fn Ranking.single_dock_shortlist(self) -> List<Exchange> {
  claim @is_dock_shortlist(result, 1)

  var shortlist = @pairs(:lose_module(0), :gain_module(0), (from, to) => :empty_dock(from, to))
  shortlist += @pairs(:lose_module(1), :gain_module(1), (from, to) => :occupied_dock(from, to))

  bike_givers = @leaders(:lose_bike)
  for done, bike_from in bike_givers {
    invariant @is_complete_so_far(shortlist, bike_givers[..done], [])

    shortlist += @pairs(
      :lose_module(0),
      :gain_module(1),
      (dock_from, to) => :dock_then_bike(dock_from, bike_from, to),
    )
  }

  bike_takers = @leaders(:gain_bike)
  for done, bike_to in bike_takers {
    invariant @is_complete_so_far(shortlist, bike_givers, bike_takers[..done])

    shortlist += @pairs(
      :lose_module(1),
      :gain_module(0),
      (from, dock_to) => :bike_then_dock(from, bike_to, dock_to),
    )
  }

  shortlist
}

// Makes an exchange from each leader for `loss` to each leader for `gain`.
fn Ranking.pairs(
  self,
  loss: Change,
  gain: Change,
  make: fn(Size, Size) -> Exchange,
) -> List<Exchange> {
  claim every from: Size {
    every to: Size {
      if @is_leader(loss, from) and @is_leader(gain, to) { result.has(make(from, to)) }
    }
  }

  claim every exchange in result {
    any from: Size {
      any to: Size {
        @is_leader(loss, from) and @is_leader(gain, to) and exchange == make(from, to)
      }
    }
  }

  takers = @leaders(gain)
  @leaders(loss).flat_map(from => takers.map(to => make(from, to)))
}
