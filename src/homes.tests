import time
import ./rides { rides_of }
import ./town { at, calendar_in, tap_at, town }

const commute = ["E1 a1@8:00 c1@8:04 e1@8:08", "W1 e1x@17:00 c1x@17:04 b1x@17:06 a1x@17:08"]

// The stop that's assumed for each ride, or a dash.
fn assumed(runs: [Str], taps: [Str], zone: Str = "UTC", day_start: Str = "04:00") -> Text {
  city = town(runs)
  rides = rides_of(city, Limits {}, taps.map(tap => tap_at(city, tap)))
  home_exits(city, Limits {}, calendar_in(zone, day_start), rides)
    .map(exit => exit.map(call => copy city.stops.all[city.arrival(call).stop].code) else "-")
    .join(" ")
}

test "the day's last ride goes to where its first began" {
  expect assumed(commute, ["E1@8:00", "W1@17:00"]) == "- a1x"
  expect assumed(commute, ["E1@8:04", "W1@17:00"]) == "- c1x"
  expect assumed(commute, ["E1@8:00", "E1@8:04", "W1@17:00"]) == "- a1x"
  expect assumed(commute, ["X@7:00 b2", "E1@8:00", "W1@17:00"]) == "- - b1x"
}

test "the walk home counts twice, and a tie goes to the earlier stop" {
  // 30 m takes 26 s.
  expect assumed(["W1 e1@17:00 a1x@17:08 a1@17:08:51"], ["X@8:00 a1", "W1@17:00"]) == "- a1"
  expect assumed(["W1 e1@17:00 a1x@17:08 a1@17:08:52"], ["X@8:00 a1", "W1@17:00"]) == "- a1x"
}

test "nothing is assumed without a home, a run or a stop that's closer to home" {
  expect assumed(commute, []) == ""
  expect assumed(commute, ["X@7:00", "E1@8:00", "W1@17:00"]) == "- - -"
  expect assumed(commute, ["E1@8:00", "X@17:00 e1x"]) == "- -"
  expect assumed(commute, ["W1@17:04"]) == "-"
  expect assumed(commute, ["E1@8:04", "W1@17:04"]) == "- -"
}

test "only the day's last ride is tried, and only if it has no exit" {
  expect assumed(commute, ["E1@8:00", "W1@17:00", "X@27:59:59 i5"]) == "- - -"
  expect assumed(commute, ["E1@8:00", "W1@17:00", each("X@28:00 i5", "X@28:00")]) == "- a1x -"
  expect assumed(commute, ["E1@8:00", "W1@17:00", "X@28:00 c1"]) == "- - -"
}

test "a tap on the way off can be at the exit for home, unless it leads to the next boarding" {
  day = ["E1@8:00", "W1@17:00", "W1@17:08:10"]
  expect assumed(commute, day) == "- a1x"
  expect assumed(commute, ["E1@8:04", "W1@17:00", "W1@17:04"]) == "- c1x"
  expect assumed(commute, day[..] + ["X@32:00 i5"]) == "- a1x -"
  expect assumed(commute, day[..] + ["X@32:00 a2"]) == "- - -"
  expect assumed(commute, ["E1@8:00", "W1@17:00", "W1@17:04", "X@32:00 c2"]) == "- - -"
  expect assumed(commute, ["E1@8:00", "W1@17:00", "W1@17:06"]) == "- a1x"
}

const owl = ["W1 e1x@27:55 c1x@28:01 b1x@28:03 a1x@28:05"]

test "a ride belongs to the day of its first tap" {
  expect assumed(owl, ["X@8:00 a1", "W1@27:55", "W1@28:01"]) == "- a1x"
  expect assumed(owl, ["X@8:00 a1", "W1@28:01"]) == "- -"
}

test "nobody is still on the way home when they begin the next day" {
  expect assumed(owl, ["X@8:00 a1", "W1@27:55", each("X@28:02", "X@28:04 a1", "X@28:10 i5")])
    == "- - -"
  expect assumed(owl, ["X@8:00 a1", "W1@27:55", "X@28:04"]) == "- b1x -"
}

test "a ride that's too late near the next boarding can have an earlier exit for home" {
  slow = ["E1 a1@27:30 c1@27:35 e1@28:30"]
  expect assumed(slow, ["X@8:00 c1x", "E1@27:30", "X@28:00 e1"]) == "- c1 -"
}

test "a day that resumes when the clocks go back has one home and one last ride" {
  // From this hour of the town's, Toronto's clocks show 01:00 to 02:00 twice.
  hour = ((time.parse("2027-11-07T01:00:00-04:00") else panic("that's a time")) - at("0:00")) / 1h
  runs = [
    "W1 e1x@{hour}:00 a1x@{hour}:02",
    "W2 e1x@{hour + 1}:10 a1x@{hour + 1}:12",
    "S1 e5@{hour + 9}:00 a3x@{hour + 9}:10",
  ]
  taps = [
    "X@{hour - 9}:00 a1",
    "W1@{hour}:00",
    "X@{hour}:40 a3",
    "W2@{hour + 1}:10",
    "S1@{hour + 9}:00",
  ]
  expect assumed(runs.map(run => run[..]), taps.map(tap => tap[..]), "America/Toronto", "01:30")
    == "- - - a1x a3x"
}
