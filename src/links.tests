import ./rides { rides_of }
import ./town { tap_at, town }

const east = "E1 a1@8:00 c1@8:04 e1@8:08 g1@8:12"

// What the rider did after each ride but the last. All the rides are taken as one journey.
fn links(runs: [Str], taps: [Str], limits: Limits = Limits {}) -> List<Text> {
  city = town(runs)
  all = rides_of(city, limits, taps.map(tap => tap_at(city, tap)))
  List.filled_by(all.size - 1, i => match link(city, limits, all[..i], all[i], all[i + 1]) {
    :transfer(connection) => "transfer {connection.passed.size}"
    :errand(_, sign) => "{sign}"
    :stay => "stay"
    :home => "home"
    :unknown => "unknown"
  })
}

test "taking the first bus onward is a transfer, unless the wait is over an hour" {
  runs = [east, "N1 e1@9:08 e5@9:20"]
  expect links(runs, ["E1@8:00", "N1@9:08"]) == ["transfer 0"]
  expect links(runs, ["E1@8:00", "N1@9:08:01"]) == ["stay"]
}

test "a rider may let a bus pass for one that's close behind" {
  runs = [east, "N1 e1@8:15 e5@8:25", "N2 e1@8:20 e5@8:30", "N3 e1@8:25 e5@8:35"]
  expect links(runs, ["E1@8:00", "N3@8:25"]) == ["transfer 2"]
  expect links(runs, ["E1@8:00", "N3@8:25:01"]) == ["let_pass"]
}

test "a near miss is a transfer, however much it costs" {
  runs = [east, "N1 e1@8:09 e5@8:19", "N2 e1@8:49 e5@8:59"]
  expect links(runs, ["E1@8:00", "N2@8:49"]) == ["transfer 0"]
}

test "going back is an errand, on any route, whether or not the exit is known" {
  runs = [east, "W1 e1x@8:15 c1x@8:19 a1x@8:23"]
  expect links(runs, ["E1@8:00", "W1@8:15"]) == ["turned_back"]
  expect links(runs, ["E1@8:00", "W1@8:15", "X@32:00 a1"]) == ["turned_back", "unknown"]
}

test "a bus that passes the start later is a transfer for a rider who got off before that" {
  runs = [east, "L1 e1x@8:15 e5@8:25 a1x@8:40"]
  expect links(runs, ["E1@8:00", "L1@8:15", "X@17:00 e5"]) == ["transfer 0", "unknown"]
}

test "going back to where any of the journey's rides began is an errand" {
  first = [east, "N1 e1@8:10 e5@8:20"]
  taps = ["E1@8:00", "N1@8:10", "S1@8:25"]
  expect links(first[..] + ["S1 e5@8:25 e1@8:35"], taps) == ["transfer 0", "turned_back"]
  expect links(first[..] + ["S1 e5@8:25 a1@8:35"], taps) == ["transfer 0", "turned_back"]
  expect links(first[..] + ["S1 e5@8:25 i5@8:35"], taps) == ["transfer 0", "transfer 0"]
}

test "going on along the same route is an errand, unless the first bus ended there" {
  later = "E2 a1@8:10 e1@8:18 g1@8:22"
  expect links([east, later], ["E1@8:00", "E2@8:18"]) == ["same_route"]
  expect links(["E1 a1@8:00 e1@8:08", later], ["E1@8:00", "E2@8:18"]) == ["transfer 0"]
}

test "another branch is one whose exit is over a walk from the first bus, to the meter" {
  runs = [east, "E2 e1@8:18 g2@8:22"]
  taps = ["E1@8:00", "E2@8:18", "X@17:00 g2"]
  expect links(runs, taps, Limits { max_walk: 500 }) == ["same_route", "unknown"]
  expect links(runs, taps, Limits { max_walk: 499 }) == ["transfer 0", "unknown"]
}

test "a stop that the first bus made before the rider boarded counts too" {
  branch = "E2 e1@8:18 e5@8:28"
  taps = ["E1@8:00", "E2@8:18", "X@17:00 e5"]
  expect links([east, branch], taps) == ["transfer 0", "unknown"]
  expect links([east, "E1 e5x@7:40", branch], taps) == ["same_route", "unknown"]
}

test "a change to another branch can still be a stay, or show another sign of an errand" {
  runs = [east, "E2 e1@8:18 e5@8:28", "E3 e1@8:29 e5@8:39", "E4 e1@9:09 e5@9:19"]
  expect links(runs, ["E1@8:00", "E3@8:29", "X@17:00 e5"]) == ["let_pass", "unknown"]
  expect links(runs, ["E1@8:00", "E4@9:09", "X@17:00 e5"]) == ["stay", "unknown"]
  expect links([east, "E2 e1@8:18 a3@8:28"], ["E1@8:00", "E2@8:18", "X@17:00 a3"])
    == ["turned_back", "unknown"]
}

test "nothing is linked without an exit and a run" {
  expect links([east, "N1 e5@8:30 i5@8:40"], ["E1@8:00", "N1@8:30"]) == ["unknown"]
  expect links([east], ["E1@8:00", "X@8:15 e1"]) == ["unknown"]
}

test "a rider who leaves a loop can board the same bus when it comes back" {
  runs = ["L1 a1@8:00 c1@8:04 c4@8:15 c1x@8:30 a1@8:34"]
  expect links(runs, ["L1@8:00", "L1@8:30"]) == ["turned_back"]
  expect links(["L1 a1@8:00 c1@8:04 a1@8:30 c1@8:34"], ["L1@8:00", "L1@8:30"]) == ["unknown"]
}

test "arrivals that are listed twice change nothing, even where their times are equal" {
  ended = ["E1 a1@8:00 d1@8:08 e1@8:08", "E2 e1@8:18 g1@8:22"]
  expect links(ended[..] + ended, ["E1@8:00", "E2@8:18"]) == ["transfer 0"]

  passing = [east, "N1 e1@8:12 e2@8:12 e5@8:20", "N2 e1@8:18 e5@8:26"]
  expect links(passing[..] + passing, ["E1@8:00", "N2@8:18"]) == ["transfer 1"]
}
