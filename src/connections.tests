import ./rides { rides_of }
import ./town { tap_at, town }

// The rider gets off at c1 at 8:04, is across the street at 8:04:26, and boards N9 there at 8:20.
// With `exit_known`, a later tap shows that they got off at c3.
fn connection_among(others: [Str], exit_known: Bool = true) -> (Network, Connection) {
  city = town(["E1 a1@8:00 c1@8:04", "N9 c1x@8:20 c3@8:25 c5@8:30"][..] + others)
  taps = ["E1@8:00", "N9@8:20", "X@17:00 c3"][..if exit_known { 3 } else { 2 }]
  trips = rides_of(city, Limits {}, taps.map(tap => tap_at(city, tap)))
  :short(connection) = connect(city, Limits {}, trips[0], trips[1]) else panic("they connect")
  (city, connection)
}

fn passed(others: [Str], exit_known: Bool = true) -> List<Text> {
  (city, connection) = connection_among(others, exit_known)
  connection.passed.map(call => copy city.runs[call.run].code)
}

test "a connection is a walk and then a wait" {
  (_, connection) = connection_among([])
  expect connection.walk == 26s and connection.wait == 15m + 34s
  expect connection.passed.is_empty()
}

test "a bus is let pass only if the rider had time to spare" {
  expect passed(["N1 c1x@8:06:25 c3@8:11"]).is_empty()
  expect passed(["N1 c1x@8:06:26 c3@8:11"]) == ["N1"]
  expect passed(["N1 c1x@8:20 c3@8:24", "N2 c1x@8:21 c3@8:24"]).is_empty()
}

test "any route counts if it gets to the rider's exit sooner" {
  expect passed(["Q1 c1x@8:15 c3@8:18", "N1 c1x@8:10 c3@8:15"]) == ["N1", "Q1"]
}

test "a bus that's slower, stops short or goes the other way doesn't count" {
  expect passed(["Q1 c1x@8:10 c3@8:25", "N1 c1x@8:10 c2@8:12", "N2 c3@8:05 c1x@8:10"]).is_empty()
}

test "with an unknown exit, a bus counts if it's on the same route to the same end" {
  others = ["N1 c1x@8:10 c3@8:15 c5@8:20", "N2 c1x@8:12 c3@8:17", "Q1 c1x@8:10 c5@8:15"]
  expect passed(others, exit_known: false) == ["N1"]
}
