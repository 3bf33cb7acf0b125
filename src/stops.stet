// The stops, each with its place and its district.
import csv
import ./geo { Latitude, Longitude, Meters, Point }

// The authority's own name for a stop, a run, a route, a card or a district.
pub type Code = Text where not it.is_empty(), "can't be blank"

pub data StopRow {
  stop_id: Code,
  stop_name: Text? = none,
  stop_lat: Latitude,
  stop_lon: Longitude,
  district: Code,
}

pub StopRow is csv.Csv

pub type StopId = index of Stops.all
pub data Stop { code: Text, name: Text?, district: Text, point: Point }

pub type Stops { pub readonly all: List<Stop> = [], by_code: Map<Text, StopId> = Map() }
  claim every code, id in @by_code { Int(id) < @all.size and @all[id].code == code }
  claim every i, stop in @all { @by_code.get(stop.code) is some(id) and Int(id) == i }

pub data RepeatedStop { code: Text }

pub RepeatedStop is Shown {
  fn text(self) -> LogLine { "stop {@code} is listed twice" }
}

pub fn Stops.new() -> Stops { Stops {} }

pub fn Stops.add(edit self, row: StopRow) {
  claim fails == (old @all).any(stop => stop.code == row.stop_id)
  claim if succeeds {
    @all.last() is some(stop)
      and stop.code == row.stop_id
      and stop.district == row.district
      and identical(@all[..@all.size - 1], old @all)
  }

  if @by_code.has(row.stop_id) { fail RepeatedStop { code: row.stop_id } }

  point = Point(row.stop_lat, row.stop_lon)
  @all.push(Stop { code: row.stop_id, name: row.stop_name, district: row.district, point })
  @by_code[row.stop_id] = StopId.at(@all, @all.size - 1)
}

pub fn Stops.find(self, code: Str) -> StopId? {
  claim match result {
    some(id) => Int(id) < @all.size and @all[id].code == code
    none => every stop in @all { stop.code != code }
  }

  @by_code.get(code)
}

pub fn Stops.meters_between(self, from: StopId, to: StopId) -> Meters {
  @all[from].point.meters_to(@all[to].point)
}

test "a stop is found by its code, which it can't share" {
  var stops = Stops()
  stops.add(StopRow { stop_id: "a", stop_lat: 0.0, stop_lon: 0.0, district: "West" })
  second = StopRow { stop_id: "b", stop_lat: 0.0, stop_lon: 0.01, district: "East" }
  stops.add(second)

  expect stops.find("a") is some(a)
    and stops.find("b") is some(b)
    and stops.meters_between(a, b) == 1112
  expect stops.find("c") is none
  expect stops.add(second) fails RepeatedStop { code: "b" }
}
