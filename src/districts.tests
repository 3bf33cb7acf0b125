import ./journeys { journeys_of }
import ./limits { Limits }
import ./town { tap_at, town }

test "journeys are added up by district, with the unknown ones last" {
  city = town(["E1 a1@8:00 b1@8:02 e1@8:08 h1@8:14"])
  var flows = Flows()
  for taps in [
    ["E1@8:00", "X@17:00 e1"],
    ["E1@8:00", "X@17:00 h1"],
    ["E1@8:02", "X@17:00 h1"],
    ["E1@8:00", "E1@8:00"],
    ["X@8:00", "X@9:00"],
  ] {
    for journey in journeys_of(city, Limits {}, taps.map(tap => tap_at(city, tap))) {
      flows.add(city, journey)
    }
  }

  expect flows.total() == Flow { journeys: 9, taps: 10 }
  rows = flows.ranked().map(((pair, flow)) => {
    "{pair.from else "?"}-{pair.to else "?"} {flow.journeys} {flow.taps}"
  })

  expect rows
    == ["West-East 2 2", "West-Center 1 1", "?-? 2 2", "East-? 2 2", "Center-? 1 1", "West-? 1 2"]
}
