import ./demand { Demand, Need, Shortages }
import ./station { fixed, roomy }

with Demand = Shortages { needs: [Need { bikes: 5, empty_docks: 3 }] }

test "each change is priced against the station as it is" {
  var answers = Answers.new()
  outlook = Outlook.new(0, roomy(4, 2), edit answers)
  expect outlook.failures == 10
  expect outlook.saving(:lose_bike) == -6 and outlook.saving(:gain_bike) == 2
  expect outlook.saving(:lose_empty_dock) == -3 and outlook.saving(:gain_empty_dock) == 1
  expect outlook.saving(:lose_occupied_dock) == -7 and outlook.saving(:gain_occupied_dock) == 5
}

test "the model isn't asked about a change that the station can't take" {
  var answers = Answers.new()
  outlook = Outlook.new(0, fixed(4, 0), edit answers)
  expect Change.all.filter(change => outlook.saving(change) is not none) == [:gain_bike]
  expect Demand.estimate.calls.size == 2
}
