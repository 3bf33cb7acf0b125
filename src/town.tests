// A town for tests, laid out like a chessboard with 500 m between corners. Stop b1 is east of a1,
// a2 is north of it, and a1x is 30 m north of it, across the street.
//
// The notation for runs and taps is here too, and works with any stops.
import time
import tzdata
import ./limits { Limits }
import ./network { ArrivalRow, Builder, Network }
import ./period { Calendar, ClockTime }
import ./stops { StopId, StopRow, Stops }
import ./taps { Tap, TapRow, locate }

const meters_per_degree = 111_195.0

pub const usual_slack = Limits {}.tap_slack

pub fn stop_rows() -> List<StopRow> {
  var rows = List<StopRow>()
  for column, letter in "abcdefghi".char_list() {
    for row in 0..5 {
      for (suffix, offset) in [("", 0), ("x", 30)] {
        rows.push(StopRow {
          stop_id: "{letter}{row + 1}{suffix}",
          stop_lat: F64(row * 500 + offset) / meters_per_degree,
          stop_lon: F64(column * 500) / meters_per_degree,
          district: ["West", "Center", "East"][column / 3],
        })
      }
    }
  }

  rows
}

pub fn town_stops() -> Stops {
  var all = Stops()
  for row in stop_rows() {
    all.add(row) catch _ { panic("the codes differ") }
  }

  all
}

// Reads 8:05 or 8:05:30. The hours go on past 24 into the next day.
pub fn at(clock: Str) -> Moment {
  parts = clock.split(':').map(part => part.to_int() else panic("not a time: {clock}"))
  midnight = time.parse("2027-01-04T00:00:00Z") else panic("that's a time")
  midnight + 1h * parts[0] + 1m * parts[1] + 1s * (parts.get(2) else 0)
}

pub fn calendar_in(name: Str, day_start: Str = "04:00") -> Calendar {
  Calendar {
    zone: tzdata.load(name) else panic("not a zone: {name}"),
    day_start: ClockTime.read(day_start) else panic("not a time: {day_start}"),
  }
}

// A run is its id, its route and its arrivals, as in "r 1 a@8:00 b@8:02". If the route is left out,
// as in "E1 a1@8:00 b1@8:02", it's the id's first letter.
pub fn arrival_rows(run: Str) -> List<ArrivalRow> {
  words = run.words().list()
  (route_id, arrivals) = if words[1].contains("@") {
    (words[0][..1], words[1..])
  } else {
    (words[1], words[2..])
  }

  arrivals.map(word => {
    (stop_id, some(clock)) = word.cut('@') else panic("not an arrival: {word}")
    ArrivalRow { run_id: words[0], route_id, stop_id, arrival_time: at(clock) }
  })
}

pub fn town(runs: [Str]) -> Network {
  var builder = Builder(town_stops())
  for row in runs.flat_map(run => arrival_rows(run)) { builder.add(row) }

  builder.finish()
}

pub fn stop_id(city: Network, code: Str) -> StopId {
  city.stops.find(code) else panic("not a stop: {code}")
}

// A tap is its run and time, and perhaps its stop, as in "E1@8:00" or "E1@8:00 a1".
pub fn tap_row(card_id: Str, tap: Str) -> TapRow {
  (boarding, stop_id) = tap.cut(' ')
  (run_id, some(clock)) = boarding.cut('@') else panic("not a tap: {tap}")
  TapRow { card_id, tap_time: at(clock), run_id, stop_id }
}

// A rider is a card and its taps, as in "ann: E1@8:00, W1@17:00 c1x".
pub fn tap_rows(rider: Str) -> List<TapRow> {
  (card_id, some(taps)) = rider.cut_text(": ") else panic("not a rider: {rider}")
  taps.split(',').map(tap => tap_row(card_id, tap.trim()))
}

pub fn tap_at(city: Network, tap: Str, line: Int = 0) -> Tap {
  row = tap_row("ann", tap)
  Tap { line, time: row.tap_time, boarding: locate(city, usual_slack, row) }
}
