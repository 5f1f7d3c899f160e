import ./demand { Demand, Need, SquaredShortages }
import ./station { fixed, roomy }

fn first_offer(city: [(Station, Need)]) -> Offer? {
  with Demand = SquaredShortages { needs: city.map(((_, need)) => need) } {
    Network.new(city.map(((station, _)) => station), Terms {}).best_offer(may_move_a_module: true)
  }
}

test "a bike moves before a dock does, even if the dock would save more" {
  expect first_offer([(roomy(4, 2), Need {}), (roomy(2, 1), Need { bikes: 3, empty_docks: 1 })])
    == Offer { exchange: :bike(0, 1), saving: 2 }
}

test "an empty dock goes where returns fail" {
  expect first_offer([(roomy(4, 0), Need {}), (roomy(1, 0), Need { empty_docks: 3 })])
    == Offer { exchange: :empty_dock(0, 1), saving: 3 }
}

test "an occupied dock goes to a full station whose rentals fail" {
  expect first_offer([(roomy(1, 1), Need { bikes: 3 }), (roomy(4, 4), Need {})])
    == Offer { exchange: :occupied_dock(1, 0), saving: 3 }
}

test "a dock and its bike can come from different stations" {
  city = [(roomy(4, 0), Need {}), (fixed(4, 4), Need {}), (roomy(1, 1), Need { bikes: 3 })]
  expect first_offer(city) == Offer { exchange: :dock_then_bike(0, 1, 2), saving: 3 }
}

test "a dock and its bike can go to different stations" {
  city = [(roomy(4, 4), Need {}), (fixed(4, 0), Need {}), (roomy(1, 0), Need { empty_docks: 3 })]
  expect first_offer(city) == Offer { exchange: :bike_then_dock(0, 1, 2), saving: 3 }
}

test "a tie goes to the job with fewer stops" {
  city = [(roomy(4, 0), Need {}), (roomy(4, 4), Need {}), (roomy(1, 1), Need { bikes: 3 })]
  expect first_offer(city) == Offer { exchange: :occupied_dock(1, 2), saving: 3 }
}

test "an exchange that only moves a failure elsewhere isn't offered" {
  expect first_offer([(roomy(4, 1), Need { bikes: 1 }), (roomy(4, 0), Need { bikes: 1 })]) is none
}

test "an exchange refreshes only its own stations"
    with Demand = SquaredShortages { needs: [Need {}, Need {}, Need { bikes: 4 }] } {
  var network = Network.new([roomy(4, 2), roomy(4, 2), roomy(2, 2)], Terms {})
  expect network.failures() == 4
  asked = Demand.estimate.calls.size

  network.carry_out(:occupied_dock(0, 2))
  expect network.stations() == [roomy(3, 1), roomy(4, 2), roomy(3, 3)]
  expect network.failures() == 1
  expect Set.of(Demand.estimate.calls[asked..].map(call => call.args.station)).keys() == [0, 2]
}
