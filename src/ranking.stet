// Ranks the stations by what each change would save, so that finding the best exchange doesn't take
// a pass over all of them.

import sorted { SortedSet }
import ./demand { Failures }
import ./exchange { Exchange }
import ./outlook { Outlook }
import ./station { Change }

// An exchange has at most two other stops, so one of the best three stations for a stop is always
// free to take it, and a fourth is never needed.
const leader_count = 3

// There's a set for each Change. Its keys are a negated saving and a station's index, so the
// largest saving comes first, and a tie goes to the earlier station.
pub type Ranking { by_change: List<SortedSet<(Failures, Size)>> }

pub fn Ranking.new() -> Ranking { Ranking { by_change: Change.all.map(_ => SortedSet.new()) } }

pub fn Ranking.add(edit self, outlook: Outlook) {
  for change in Change.all {
    saving = outlook.saving(change) else continue
    _ = @by_change[Int(change)].add((-saving, outlook.index))
  }
}

pub fn Ranking.remove(edit self, outlook: Outlook) {
  for change in Change.all {
    saving = outlook.saving(change) else continue
    _ = @by_change[Int(change)].remove((-saving, outlook.index))
  }
}

fn Ranking.leaders(self, change: Change) -> List<Size> {
  var leaders = List<Size>()
  for (_, index) in @by_change[Int(change)].iter() {
    leaders.push(index)
    if leaders.size == leader_count { break }
  }

  leaders
}

// A few exchanges that include the best way to move just a bike. Some may repeat a station.
pub fn Ranking.bike_shortlist(self) -> List<Exchange> {
  @pairs(:lose_bike, :gain_bike, (from, to) => :bike(from, to))
}

// A few exchanges that include the best way to move a dock. Some may repeat a station. The simpler
// jobs come first.
pub fn Ranking.dock_shortlist(self) -> List<Exchange> {
  var shortlist = @pairs(:lose_empty_dock, :gain_empty_dock, (from, to) => :empty_dock(from, to))
  shortlist += @pairs(
    :lose_occupied_dock,
    :gain_occupied_dock,
    (from, to) => :occupied_dock(from, to),
  )

  for bike_from in @leaders(:lose_bike) {
    shortlist += @pairs(
      :lose_empty_dock,
      :gain_occupied_dock,
      (dock_from, to) => :dock_then_bike(dock_from, bike_from, to),
    )
  }

  for bike_to in @leaders(:gain_bike) {
    shortlist += @pairs(
      :lose_occupied_dock,
      :gain_empty_dock,
      (from, dock_to) => :bike_then_dock(from, bike_to, dock_to),
    )
  }

  shortlist
}

// Makes an exchange from each leader for `loss` to each leader for `gain`.
fn Ranking.pairs(
  self,
  loss: Change,
  gain: Change,
  make: fn(Size, Size) -> Exchange,
) -> List<Exchange> {
  takers = @leaders(gain)
  @leaders(loss).flat_map(from => takers.map(to => make(from, to)))
}
