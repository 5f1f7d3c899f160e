import ./demand { Demand, Need, SquaredShortages }
import ./station { all_changes, fixed, roomy }

with Demand = SquaredShortages { needs: [Need { bikes: 5, empty_docks: 3 }] }

test "each change is priced against the station as it is" {
  var answers = Answers.new()
  outlook = Outlook.new(0, roomy(4, 2), roomy(4, 2), 1, edit answers)
  expect outlook.failures == 10
  expect outlook.saving(:lose_bike) == -6 and outlook.saving(:gain_bike) == 2
  expect outlook.saving(:lose_module(0)) == -3 and outlook.saving(:gain_module(0)) == 1
  expect outlook.saving(:lose_module(1)) == -7 and outlook.saving(:gain_module(1)) == 5
}

test "the model isn't asked about a change that the station can't take" {
  var answers = Answers.new()
  outlook = Outlook.new(0, fixed(4, 0), fixed(4, 0), 1, edit answers)
  expect all_changes().filter(change => outlook.saving(change) is not none) == [:gain_bike]
  expect Demand.estimate.calls.size == 2
}
