import ./demand { Answers, Demand, Need, SquaredShortages }
import ./station { Station, fixed, roomy }

with Demand = SquaredShortages { needs: [2, 5, 3, 5, 9].map(bikes => Need { bikes }) }

fn outlook_of(index: Size, station: Station) -> Outlook {
  require station.flaw() is none

  var answers = Answers.new()
  Outlook.new(index, station, station, 1, edit answers)
}

fn five_of(station: Station) -> Ranking {
  var ranking = Ranking.new()
  for index in 0..5 { ranking.add(:everywhere, outlook_of(index, station)) }
  ranking
}

test "the stations that gain most or lose least lead, and a tie goes to the earlier one" {
  ranking = five_of(roomy(10, 1))
  expect ranking.leaders(:gain_bike) == [4, 1, 3]
  expect ranking.leaders(:lose_bike) == [0, 2, 1]
}

test "a refreshed station gives up its old rank" {
  var ranking = five_of(roomy(10, 1))
  ranking.remove(:everywhere, outlook_of(4, roomy(10, 1)))
  ranking.add(:everywhere, outlook_of(4, roomy(10, 10)))
  expect ranking.leaders(:gain_bike) == [1, 3, 2]
  expect ranking.leaders(:lose_bike) == [4, 0, 2]
}

test "stations with fixed docks are only shortlisted for bikes" {
  ranking = five_of(fixed(10, 1))
  expect ranking.bike_shortlist().first() == :bike(0, 4)
  expect ranking.dock_shortlist(each(1, 3)).is_empty()
}

test "the best open sites follow the best stations of all, and none is named twice" {
  var ranking = five_of(roomy(10, 1))
  for index in 0..3 { ranking.add(:open, outlook_of(index, roomy(10, 1))) }
  expect ranking.leaders(:gain_bike) == [4, 1, 3, 2, 0]
}
