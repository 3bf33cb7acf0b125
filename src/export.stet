// The results as CSV, for other programs. Ids are written as they were read, so that they can be
// joined to the authority's own tables, and whatever is unknown is blank.
import csv
import io
import time
import ./connections { Connection }
import ./districts { Flows }
import ./estimates { Estimate, estimate }
import ./homes { AssumeHome }
import ./journeys { Leg, journeys_with_homes }
import ./limits { Limits }
import ./network { Network }
import ./period { Period }
import ./stops { StopId }
import ./taps { Cards, Tap }
import ./transfers { Costs }

data TransferRecord {
  from_route_id: Text,
  exit_stop_id: Text,
  to_route_id: Text,
  boarding_stop_id: Text,
  transfers: Int,
  total_seconds: Int,
  walk_seconds: Int,
  wait_seconds: Int,
  let_pass: Int,
}

data TapRecord {
  line: Int,
  card_id: Text,
  tap_time: Text,
  journey: Int,
  ride: Int,
  run_id: Text?,
  stop_id: Text?,
  exit_stop_id: Text? = none,
  exit_time: Text? = none,
  why_no_exit: Text? = none,
  then: Text = "repeat",
  errand_sign: Text? = none,
  walk_seconds: Int? = none,
  wait_seconds: Int? = none,
  runs_let_pass: Text? = none,
}

TransferRecord is csv.Csv
TapRecord is csv.Csv

// This table has no record type, since its last column is optional. It's written by whole rows,
// because a call of `write_cell` makes the compiler build slower code for `each_tap`.
pub fn districts(flows: Flows, has_estimates: Bool) -> Text {
  ranked = flows.ranked()
  estimates: List<Estimate>? = if has_estimates { estimate(ranked) } else { none }
  var header: List<Text> = ["from_district", "to_district", "journeys", "taps"]
  if has_estimates { header.push("estimated_journeys") }

  var out = empty_writer()
  out.write_row(header)
  for i, (pair, flow) in ranked {
    var cells: List<Text> = [pair.from else "", pair.to else "", "{flow.journeys}", "{flow.taps}"]
    if estimates is some(column) { cells.push("{column[i].estimated}") }
    out.write_row(cells)
  }

  out.take_text()
}

pub fn transfers(city: Network, costs: Costs) -> Text {
  var out = writer<TransferRecord>()
  for (transfer, cost) in costs.ranked(city) {
    record = TransferRecord {
      from_route_id: transfer.from_route,
      exit_stop_id: code(city, transfer.exit_stop),
      to_route_id: transfer.to_route,
      boarding_stop_id: code(city, transfer.boarding_stop),
      transfers: cost.count,
      total_seconds: cost.total().seconds(),
      walk_seconds: cost.walk.seconds(),
      wait_seconds: cost.wait.seconds(),
      let_pass: cost.let_pass,
    }

    write(edit out, record)
  }

  out.take_text()
}

// Writes a row for every tap of the period's journeys, a card at a time, since there may be
// millions. The other journeys are numbered too, so that a row is the same in any period.
pub fn each_tap(
  city: Network,
  limits: Limits,
  assume_home: AssumeHome,
  cards: Cards,
  period: Period?,
  add: fn([u8]) fails io.Error,
) {
  var out = writer<TapRecord>(), journey_number = 0
  add(out.take_text())
  for card, taps in cards.taps {
    for journey in journeys_with_homes(city, limits, assume_home, taps) {
      journey_number += 1
      if not journey.counts_in(period) { continue }

      for ride_index, leg in journey.legs {
        for i, tap in leg.ride.taps {
          var record = tap_record(city, card, tap, journey_number, ride_index + 1)

          // The outcome goes on a ride's last tap alone, so that a column can be added up.
          if i == leg.ride.taps.size - 1 { record.set_outcome(city, leg) }
          write(edit out, record)
        }
      }
    }

    add(out.take_text())
  }
}

fn tap_record(city: Network, card: Str, tap: Tap, journey: Int, ride: Int) -> TapRecord {
  TapRecord {
    line: tap.line,
    card_id: card,
    tap_time: time.format(tap.time),
    journey,
    ride,
    run_id: tap.pickup(city).map(pickup => copy city.runs[pickup.run].code),
    stop_id: tap.stop(city).map(stop => code(city, stop)),
  }
}

fn TapRecord.set_outcome(edit self, city: Network, leg: Leg) {
  match leg.ride.exit {
    :at(call) => {
      @exit_stop_id = code(city, city.arrival(call).stop)
      @exit_time = time.format(city.arrival(call).time)
    }
    :unknown(reason) => @why_no_exit = reason.name
  }

  match leg.then {
    :transfer(connection) => {
      @then = "transfer"
      @set_connection(city, connection)
    }
    :errand(connection, sign) => {
      @then = "errand"
      @errand_sign = sign.name
      @set_connection(city, connection)
    }
    :stay => @then = "stay"
    :home => @then = "home"
    :unknown => @then = "unknown"
  }
}

fn TapRecord.set_connection(edit self, city: Network, connection: Connection) {
  @walk_seconds = connection.walk.seconds()
  @wait_seconds = connection.wait.seconds()
  @runs_let_pass = connection.passed.map(call => city.runs[call.run].code[..]).join(";")
}

fn code(city: Network, stop: StopId) -> Text { city.stops.all[stop].code }

fn empty_writer() -> csv.Writer { csv.Writer.for_programs(',', line_ending: :lf) }

fn writer<T: csv.Csv>() -> csv.Writer {
  var out = empty_writer()
  out.write_header<T>()
  out
}

fn write<T: csv.Csv>(edit out: csv.Writer, record: T) {
  out.write_record(record) catch _ { panic("each field of these records fits in a cell") }
}
