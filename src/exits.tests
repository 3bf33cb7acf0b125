import ./town { stop_id, tap_at, town }

const east = "E1 a1@8:00 b1@8:02 c1@8:04 d1@8:06 e1@8:08"

// The next tap names its stop and is on no run, since only its place and time matter.
fn exit_from(run: Str, tap: Str, next: Str?, limits: Limits = Limits {}) -> Text {
  exit_in(town([run]), tap, next, limits)
}

fn exit_in(city: Network, tap: Str, next: Str?, limits: Limits = Limits {}) -> Text {
  only_tap = tap_at(city, tap)
  match infer_exit(city, limits, only_tap, only_tap, next.map(each => tap_at(city, each))) {
    :at(call) => city.stops.all[city.arrival(call).stop].code
    :unknown(reason) => reason.name
  }
}

test "the exit is the stop nearest the next boarding" {
  expect exit_from(east, "E1@8:00", "X@17:00 c1x") == "c1"
  expect exit_from(east, "E1@8:00", "X@17:00 d2") == "d1"
  expect exit_from(east, "E1@8:00", "X@32:00 f1") == "e1"
}

test "a rider walks rather than sit through a long loop" {
  expect exit_from("L1 a1@8:00 c1@8:04 c4@8:15 c1x@8:30", "L1@8:00", "X@17:00 c1x") == "c1"
}

test "of two equally good stops, the first is taken" {
  expect exit_from("E1 a1@8:00 d1@8:05 e1@8:05 d1@8:05 c1@8:05", "E1@8:00", "X@9:00 d1") == "d1"
}

test "the exit leaves time for the walk, to the second" {
  // 500 m takes 7 min 9 s.
  expect exit_from(east, "E1@8:00", "X@8:11:09 c2") == "c1"
  expect exit_from(east, "E1@8:00", "X@8:11:08 c2") == "too_late"
  expect exit_from(east, "E1@8:00", "X@8:11:08 c2", Limits { walk_speed: 71 }) == "c1"
}

// The rider is at e1x at 8:08:26 at the earliest.
test "a late tap gives no more time to reach a bus that had gone on to its next stop" {
  expect exit_in(town([east, "N1 e1x@8:03 e2@8:05"]), "E1@8:00", "N1@8:10 e1x") == "too_late"
  expect exit_in(town([east, "N1 e1x@8:03 e2@8:08:25"]), "E1@8:00", "N1@8:10 e1x") == "too_late"
  expect exit_in(town([east, "N1 e1x@8:03 e2@8:08:26"]), "E1@8:00", "N1@8:10 e1x") == "e1"
  expect exit_in(town([east, "N1 e1x@8:03"]), "E1@8:00", "N1@8:10 e1x") == "e1"
}

test "an earlier stop is taken if the nearest one comes too late" {
  expect exit_from("E1 a1@8:00 c1@8:04 d1@8:30", "E1@8:00", "X@8:15 d1") == "c1"
}

test "a stop that's behind the rider is never the exit" {
  expect exit_from(east, "E1@8:04", "X@17:00 a1") == "too_far"
  expect exit_from(east, "E1@8:07 a1", "X@17:00 b2") == "too_far"
}

// The times don't say which of the two came first, and the file may be sorted by stop.
test "a stop that was reached at the same time as the boarding stop is never the exit" {
  expect exit_from("E1 a1@8:00 b1@8:02 c1@8:02", "E1@8:01:55 c1", "X@17:00 b1") == "too_far"
  expect exit_from("E1 a1@8:00 c1@8:02 b1@8:02", "E1@8:01:55 c1", "X@17:00 b1") == "too_far"
  expect exit_from("E1 b1@8:00 a1@8:00 c1@8:02", "E1@7:55", "X@17:00 a1") == "too_far"
  expect exit_from("E1 a1@8:00 c1@8:02 b1@8:02", "E1@8:02 c1", "X@17:00 b1") == "too_far"
}

test "a bus that reports its terminal all night doesn't carry a rider into the next day" {
  night = List.filled_by(23, hour => "c1@{9 + hour}:00").join(" ")
  run = "E1 a1@8:00 b1@8:02 c1@8:04 {night} a1@32:00 b1@32:02 c1@32:04"
  expect exit_from(run, "E1@8:02", "X@33:00 a1") == "too_far"
}

test "a ride that gets no closer to the next boarding stays unknown" {
  expect exit_from(east, "E1@8:00", "X@32:00 a1") == "too_far"
  expect exit_from(east, "E1@8:00", "X@32:00 a1x") == "too_far"
}

test "the walk has a limit" {
  expect exit_from(east, "E1@8:00", "X@17:00 c3") == "too_far"
  expect exit_from(east, "E1@8:00", "X@17:00 c3", Limits { max_walk: 1000 }) == "c1"
  expect exit_from(east, "E1@8:00", "X@17:00 c3", Limits { max_walk: 999 }) == "too_far"
}

test "a ride is only called too long if it would otherwise have had an exit" {
  slow = "E1 a1@8:00 c1@10:00 d1@10:30 d1x@11:30"
  expect exit_from(slow, "E1@8:00", "X@17:00 e1") == "too_long"
  expect exit_from(slow, "E1@8:00", "X@17:00 h1") == "too_far"
  expect exit_from(slow, "E1@8:00", "X@10:31 e1") == "too_late"

  // Another stop, before it or after it, leaves no time for the walk.
  expect exit_from(slow, "E1@8:00", "X@10:40 e1") == "too_long"
  expect exit_from("E1 a1@8:00 d1@9:59 e1@10:01", "E1@8:00", "X@10:02 e1") == "too_long"
}

test "with nothing to go by, the exit stays unknown" {
  expect exit_from(east, "X@8:00 a1", "X@17:00 c1") == "no_run"
  expect exit_from(east, "E1@8:00", none) == "last_tap"
  expect exit_from(east, "E1@8:00", "X@17:00") == "next_unplaced"
  expect exit_from(east, "E1@8:08", "X@17:00 e1") == "too_far"
}

fn exit_for(city: Network, target: Str, next: Str?) -> Text? {
  goal = Goal { stop: stop_id(city, target), next_tap: next.map(each => tap_at(city, each)) }
  only_tap = tap_at(city, "E1@8:00")
  exit = exit_toward(city, Limits {}, only_tap, only_tap, goal)
  city.stops.all[city.arrival(try exit.call()).stop].code
}

test "an exit can lead to a stop where the rider didn't tap next" {
  city = town([east])
  expect exit_for(city, "d2", none) == "d1"
  expect exit_for(city, "d2", "X@17:00 i5") == "d1"
  expect exit_for(city, each("d3", "a1x"), none) is none
}

test "such an exit still leaves time to walk to the next boarding, however far that is" {
  // 1,000 m takes 14 min 18 s.
  city = town([east, "N1 d3@8:10 d4@8:20:17"])
  expect exit_for(city, "d2", "X@8:20:18 d3") == "d1"
  expect exit_for(city, "d2", each("X@8:20:17 d3", "N1@8:30 d3")) == "c1"
  expect exit_for(city, "d2", "X@8:15 d3") is none
}

test "nor is it later than a next tap whose stop is unknown" {
  city = town([east])
  expect exit_for(city, "d2", "X@8:06") == "d1"
  expect exit_for(city, "d2", "X@8:05:59") == "c1"
  expect exit_for(city, "d2", "X@8:03:59") is none
}
