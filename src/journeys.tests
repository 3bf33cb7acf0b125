import ./town { tap_at, town }

const runs = [
  "E1 a1@8:00 c1@8:04 e1@8:08",
  "N1 e1x@8:15 e3@8:20 e5@8:25",
  "S1 e5x@17:00 e3x@17:05 e1@17:10",
  "W1 e1x@17:15 c1x@17:19 a1x@17:23",
  "W2 e1x@17:35 c1x@17:39 a1x@17:43",
]

// Each journey's ends, and its number of rides.
fn described(taps: [Str]) -> List<Text> {
  city = town(runs)
  journeys_of(city, Limits {}, taps.map(tap => tap_at(city, tap))).map(journey => {
    ends = [journey.origin(city), journey.destination(city)].map(end => if end is some(stop) {
      copy city.stops.all[stop].code
    } else {
      "?"
    })

    "{ends.join("-")} {journey.legs.size}"
  })
}

test "a commute with a transfer each way is two journeys" {
  day = ["E1@8:00", "N1@8:15", "S1@17:00", "W1@17:15"]
  expect described(day) == ["a1-e5 2", "e5x-? 2"]
  expect described(day.reversed()) == ["a1-e5 2", "e5x-? 2"]
  expect described(day[..] + ["X@32:00 a1"]) == ["a1-e5 2", "e5x-a1x 2", "a1-? 1"]
}

test "an errand on the way home splits the journey" {
  expect described(["S1@17:00", "W2@17:35"]) == ["e5x-e1 1", "e1x-? 1"]
}

test "a tap that matches nothing is a journey of its own" {
  expect described([]).is_empty()
  expect described(["E1@8:00", "X@8:10", "N1@8:15"]) == ["a1-? 1", "?-? 1", "e1x-? 1"]
}

test "a second tap after the bus has moved on is still the same ride" {
  expect described(["E1@8:00", "E1@8:04:05", "N1@8:15"]) == ["a1-? 2"]
  expect described(["E1@8:03:40", "E1@8:03:50", "N1@8:15"]) == ["a1-? 2"]
  expect described(["E1@8:00", "E1@8:09"]) == ["a1-? 1"]
}
