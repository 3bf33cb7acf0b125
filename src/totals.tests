import ./town { tap_row, town, usual_slack }

const runs = [
  "E1 a1@8:00 e1@8:08",
  "N1 e1x@8:12 e5@8:22",
  "N2 e1x@8:18 e5@8:28",
  "N3 e1x@8:40 e5@8:50",
  "Q1 e1@8:23 i1@8:31",
]

// Each rider has a card of their own.
fn totals_of(city: Network, riders: [List<Text>]) -> Totals {
  var cards = Cards()
  for card, taps in riders {
    for tap in taps { cards.add(city, usual_slack, tap_row("{card}", tap), 0) }
  }

  add_up(city, Limits {}, :no, cards, none)
}

test "transfers are ranked by all their riders' time, and errands are left out" {
  city = town(runs)
  totals = totals_of(city, [
    ["E1@8:00", "N1@8:12"],
    ["E1@8:00", "N1@8:12"],
    ["E1@8:00", "N2@8:18"],
    ["E1@8:00", "N3@8:40"],
    ["E1@8:00", "Q1@8:23"],
  ])

  rows = totals.costs.ranked(city).map(((transfer, cost)) => {
    (copy transfer.to_route, cost.count, cost.walk, cost.total(), cost.let_pass)
  })

  expect rows == [("N", 3, 78s, 18m, 1), ("Q", 1, 0s, 15m, 0)]
  expect totals.cards == 5 and totals.flows.total() == districts.Flow { journeys: 6, taps: 10 }
  expect totals.counts == Counts {
    rides: 10,
    exits: 5,
    unknown_exits: Map.of_pairs([(Reason.last_tap, 5)]),
    errands: Map.of_pairs([(Sign.let_pass, 1)]),
  }
}
