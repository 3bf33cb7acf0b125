import random
import ./random_town { random_town }
import ./town { at, stop_id, town, town_stops }

fn Network.paths(self) -> List<Text> {
  @runs.map(run => run.arrivals.map(arrival => copy @stops.all[arrival.stop].code).join(" "))
}

test "arrivals are put in order of time, and ties keep the file's order" {
  expect town(["E1 d1@8:06 c1@8:02 b1@8:02 a1@8:00"]).paths() == ["a1 c1 b1 d1"]
}

test "a stop that's reported twice in a row was reached at the first time" {
  city = town(["E1 a1@8:01 a1@8:00 b1@8:02 a1@8:04"])
  expect city.paths() == ["a1 b1 a1"]
  expect city.runs[0].arrivals[0].time == at("8:00")
}

test "an id that comes back after more than three hours is another run" {
  expect town(["E1 a1@8:00 b1@11:00"]).paths() == ["a1 b1"]
  expect town(["E1 a1@8:00 b1@11:00:01"]).paths() == ["a1", "b1"]

  city = town(["E1 a1@32:00 b1@32:02 a1@8:00 b1@8:02"])
  expect city.run_begun_by("E1", at("7:59")) is none
  expect city.run_begun_by("E1", at("31:59")) is some(monday) and Int(monday) == 0
  expect city.run_begun_by("E1", at("32:00")) is some(tuesday) and Int(tuesday) == 1
  expect city.run_begun_by("E2", at("32:00")) is none
}

test "the three hours count from when the bus reached a stop, however often it reports it" {
  expect town(["E1 a1@8:00 a1@10:00 b1@11:00"]).paths() == ["a1 b1"]
  expect town(["E1 a1@8:00 a1@10:00 b1@11:00:01"]).paths() == ["a1", "b1"]
  expect town(["E1 a1@8:00 a1@10:00 a1@12:00 b1@12:02"]).paths() == ["a1", "a1 b1"]
}

test "a stop's calls are found by time" {
  city = town(["E3 a1@8:20", "E1 a1@8:00 b1@8:10", "E4 a1@8:30", "E2 a1@8:10"])
  calls = city.calls_at(stop_id(city, "a1"), at("8:10"), at("8:20"))
  expect calls.map(call => copy city.runs[call.run].code) == ["E2", "E3"]
  expect city.calls_at(stop_id(city, "a1"), at("8:25"), at("8:05")).is_empty()
}

test "an arrival needs a known stop, and a run keeps to one route" {
  var builder = Builder(town_stops())
  row = ArrivalRow { run_id: "1", route_id: "E", stop_id: "a1", arrival_time: at("8:00") }
  builder.add(row)
  expect builder.add(ArrivalRow { ..row, stop_id: "z9" }) fails :unknown_stop("z9")
  expect builder.add(ArrivalRow { ..row, route_id: "N" }) fails :two_routes("1", "E", "N")
}

fn runs_from(rows: [ArrivalRow]) -> List<Run> {
  var builder = Builder(town_stops())
  for row in rows { builder.add(row) }

  builder.finish().runs
}

test "no run changes when any of the rows come again, anywhere later in the file" (seed: u32) {
  var rng = random.new(seed)
  once = random_town(edit rng).arrivals
  var rows = List<ArrivalRow>()
  for i, row in once {
    rows.push(row)
    for _ in 0..rng.below(4) { rows.push(once[rng.below(i + 1)]) }
  }

  expect runs_from(rows) == runs_from(once)
}
