import ./town { tap_at, town }

// Each ride's number of taps, and its exit.
fn described(taps: [Str], limits: Limits = Limits {}) -> List<Text> {
  city = town([
    "E1 a1@8:00 b1@8:02 c1@8:04",
    "W1 c1x@17:00 b1x@17:02 a1x@17:04",
    "L1 a1@8:00 e1@9:50 h1@10:10 c1@11:30",
    "N1 a1@9:00 a3@9:10 a5@9:20",
    "N2 a2@6:00 a2x@6:01",
    "Q1 a1@8:00 e1@8:10 e3@8:20 e1x@8:30 i1@8:40",
  ])

  rides_of(city, limits, taps.map(tap => tap_at(city, tap))).map(ride => match ride.exit {
    :at(call) => "{ride.taps.size} {city.stops.all[city.arrival(call).stop].code}"
    :unknown(reason) => "{ride.taps.size} {reason}"
  })
}

test "each ride's exit comes from the ride after it" {
  expect described([]).is_empty()
  expect described(["E1@8:00", "W1@17:00"]) == ["1 c1", "1 last_tap"]
  expect described(["E1@8:00", "W1@17:00", "X@32:00 a1"]) == ["1 c1", "1 a1x", "1 no_run"]
}

test "taps on one bus at one stop are one ride" {
  expect described(["E1@8:00", "E1@8:00:05", "W1@17:00", "W1@17:00"]) == ["2 c1", "2 last_tap"]
}

test "a ride's length counts from its last tap" {
  expect described(["L1@8:00", "W1@17:00"]) == ["1 too_long", "1 last_tap"]
  expect described(["L1@8:00", "L1@9:50", "W1@17:00"]) == ["2 c1", "1 last_tap"]
}

test "taps that are more than a ride apart are two rides, if the first has no exit" {
  expect described(["L1@8:10", "L1@10:10"]) == ["2 last_tap"]
  expect described(["L1@8:09:59", "L1@10:10"]) == ["1 too_long", "1 last_tap"]
  expect described(["L1@8:00", "L1@10:05"]) == ["2 last_tap"]

  // That goes for taps at one arrival too.
  short = Limits { max_ride: 10m }
  expect described(["L1@8:00", "L1@8:10"], short) == ["2 last_tap"]
  expect described(["L1@8:00", "L1@8:10:01"], short) == ["1 too_far", "1 last_tap"]
}

test "a loop has to go over a walk from the second tap's stop, to the meter" {
  // From e3 to e1x is 970 m.
  taps = ["Q1@8:00", "Q1@8:30"]
  expect described(taps, Limits { max_walk: 969 }) == ["1 e1", "1 last_tap"]
  expect described(taps, Limits { max_walk: 970 }) == ["2 last_tap"]
}

test "taps that are more than a ride apart need no loop to be two rides" {
  limits = Limits { max_walk: 970, max_ride: 30m }
  expect described(["Q1@8:00", "Q1@8:30"], limits) == ["2 last_tap"]
  expect described(["Q1@8:00", "Q1@8:30:01"], limits) == ["1 e1", "1 last_tap"]
}

test "the last tap's own arrival is only the exit if there's none after it" {
  expect described(["E1@8:00", "E1@8:02", "X@17:00 b2"]) == ["2 b1", "1 no_run"]
  expect described(["E1@8:00", "E1@8:02", "X@17:00 c1"]) == ["2 c1", "1 no_run"]
  expect described(["E1@8:00", "E1@8:02", "E1@8:04", "X@17:00 b2"]) == ["3 too_far", "1 no_run"]
}

test "that arrival has to be plausible for the first tap, or the ride keeps its reason" {
  expect described(["L1@8:10", "L1@10:10", "X@17:00 h1"]) == ["2 h1", "1 no_run"]
  expect described(["L1@8:09:59", "L1@9:50", "L1@10:10", "X@17:00 h1"]) == ["3 too_far", "1 no_run"]
  expect described(["E1@8:02 a1", "E1@8:02", "X@17:00 b2"]) == ["2 too_far", "1 no_run"]

  // The walk of 26 s counts from the arrival, and not from the tap.
  expect described(["E1@8:00", "E1@8:04:20", "X@8:04:26 c1x"]) == ["2 c1", "1 no_run"]
  expect described(["E1@8:00", "E1@8:04:20", "X@8:04:25 c1x"]) == ["2 too_far", "1 no_run"]
}

test "nor is it the exit if it's unrecorded, or the next tap is on the same run" {
  expect described(["N1@9:00", "N1@9:05 a2", "X@17:00 b2"], Limits { max_walk: 500 })
    == ["2 too_far", "1 no_run"]
  short = Limits { max_ride: 10m }
  expect described(["E1@8:00", "E1@8:04", "E1@8:15"], short) == ["2 too_far", "1 last_tap"]
  expect described(["E1@8:00", "E1@8:04", "X@8:15 c1"], short) == ["2 c1", "1 no_run"]
}

// Only N2 is recorded at a2 and a2x.
test "taps at an unrecorded stop are at one arrival, unless a recorded one comes between" {
  expect described(["N1@9:00 a2", "N1@9:09:59 a2", "X@17:00 a5"]) == ["2 a5", "1 no_run"]
  expect described(["N1@9:00 a2", "N1@9:10 a2"]) == ["1 too_far", "1 last_tap"]
}

test "an unrecorded arrival comes after every recorded one up to its tap" {
  expect described(["N1@9:05 a2", each("N1@9:06 a2x", "N1@9:06 a3")]) == ["2 last_tap"]
  expect described(["N1@9:05 a2", "N1@9:06 a1"]) == ["1 too_far", "1 last_tap"]
  expect described(["N1@9:09:50", "N1@9:10 a2"]) == ["2 last_tap"]
  expect described(["N1@9:09:50", "N1@9:09:59 a2"]) == ["1 too_far", "1 last_tap"]
}

test "taps that match no run aren't taken for repeats, or skipped" {
  expect described(["E1@8:00", "X@12:00", "X@13:00", "W1@17:00"])
    == ["1 next_unplaced", "1 no_run", "1 no_run", "1 last_tap"]
}
