import ./town { at, tap_row, town, usual_slack }

const loop_run = "L1 a1@8:00 b1@8:05 b2@8:10 a1@8:15 a2@8:20"

fn located(tap: Str, run: Str = loop_run) -> Text {
  city = town([run])
  match locate(city, usual_slack, tap_row("ann", tap)) {
    :on_run(call) => "call {call.position}"
    :unrecorded(_, stop) => "unrecorded {city.stops.all[stop].code}"
    :at_stop(stop) => "stop {city.stops.all[stop].code}"
    :unknown => "unknown"
  }
}

test "a tap with no stop is at the last one that its run had reached" {
  expect located("L1@8:04:44") == "call 0"
  expect located("L1@8:04:45") == "call 1"
  expect located("L1@8:09") == "call 1"
}

test "a tap can be up to half an hour from its run" {
  expect located("L1@7:29:59") == "unknown"
  expect located("L1@7:30") == "call 0"
  expect located("L1@8:50") == "call 4"
  expect located("L1@8:50:01") == "unknown"
}

test "a tap's own stop wins over its time, and a loop's nearest visit is taken" {
  expect located("L1@8:11 b1") == "call 1"
  expect located("L1@8:01 a1") == "call 0"
  expect located("L1@8:14 a1") == "call 3"
}

test "a rider who boards a loop while it stands at its terminal is at the start of the loop" {
  expect located("L1@8:19 a1", "L1 a1@8:00 c1@8:22 c3@8:27 a1@8:33") == "call 0"
  expect located("L1@8:31 a1", "L1 a1@8:00 c1@8:35 c3@8:40 a1@8:45") == "stop a1"
}

test "a tap with no arrival at its stop is on its run, if that fits its time" {
  expect located("L1@8:35 b1") == "call 1"
  expect located(each("L1@7:30 b1", "L1@8:35:01 b1", "L1@8:50 b1")) == "unrecorded b1"
  expect located("L1@7:29:59 b1") == "stop b1"
}

test "a tap that matches no run keeps its stop, if that's a known one" {
  expect located("X9@8:00 a1") == "stop a1"
  expect located("L1@8:00 c3") == "stop c3"
  expect located("L1@8:50:01 b1") == "stop b1"
  expect located("L1@8:00 z9") == "unknown"
  expect located("X9@8:00") == "unknown"
}

test "taps are gathered by card" {
  city = town([loop_run])
  var cards = Cards()
  for line, card in ["ann", "bo", "ann"] {
    cards.add(city, usual_slack, tap_row(card, "X9@8:00"), line)
  }

  expect cards.taps.map((_, taps) => taps.map(tap => tap.line)) == [[0, 2], [1]]
  expect cards.taps["bo"][0].time == at("8:00")
}
