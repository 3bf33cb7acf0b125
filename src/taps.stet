// Matches each tap to the place where the rider boarded, and gathers the taps of each card.
import csv
import ./network { Call, Network, RunId, has_route_at }
import ./stops { Code, StopId }

// A tap can be this far from its bus's arrival, since a bus may stand at a terminal.
const longest_stand = 30m

// A fare box's clock may be this far behind the clock that records arrivals.
const clock_error = 15s

pub data TapRow { card_id: Code, tap_time: Moment, run_id: Text?, stop_id: Text? = none }

pub TapRow is csv.Csv

// As much as the records say about where a rider boarded.
pub type Boarding = on_run(Call) | at_stop(StopId) | unknown

// `line` is the tap's line in its file.
pub data Tap { line: Int, time: Moment, boarding: Boarding }

pub fn Tap.call(self) -> Call? {
  if @boarding is :on_run(call) { call } else { none }
}

pub fn Tap.stop(self, city: Network) -> StopId? {
  match @boarding {
    :on_run(call) => city.arrival(call).stop
    :at_stop(stop) => stop
    :unknown => none
  }
}

// The latest that the rider can have boarded. A tap that names its stop may come after the bus had
// reached the next one, if the rider paid late or the fare box's clock is fast.
pub fn Tap.boarded_by(self, city: Network) -> Moment {
  if @boarding is :on_run(call) and city.arrivals_after(call).first() is some(following) {
    min(@time, following.time)
  } else {
    @time
  }
}

// Every tap that was read, by card, in the order of the file.
pub type Cards { pub readonly taps: Map<Text, List<Tap>> = Map() }

pub fn Cards.new() -> Cards { Cards {} }

pub spec fn Cards.tap_count(self) -> Int { @taps.values().sum(taps => taps.size) }

pub fn Cards.add(edit self, city: Network, row: TapRow, line: Int) {
  // A tap is kept under its own card, even if it matches no run or stop.
  claim @tap_count() == (old self).tap_count() + 1
  claim @taps.get(row.card_id) is some(taps)
    and taps.last() is some(tap)
    and tap == Tap { line, time: row.tap_time, boarding: locate(city, row) }
  claim @taps.get(row.card_id) is some(taps)
    and taps[..taps.size - 1] == ((old @taps).get(row.card_id) else [])
  claim every other: Text {
    other == row.card_id or @taps.get(other) == (old @taps).get(other)
  }

  tap = Tap { line, time: row.tap_time, boarding: locate(city, row) }
  @taps.get_or_insert(row.card_id, []).push(tap)
}

// Whether a call has the row's run id and any stop that it names, and is within 30 minutes of it.
spec fn fits(city: Network, row: TapRow, call: Call) -> Bool {
  if not city.has(call) { return false }

  arrival = city.arrival(call)
  row.run_id == city.runs[call.run].code
    and -30m <= arrival.time - row.tap_time <= 30m
    and if row.stop_id is some(code) { city.stops.find(code) == arrival.stop }
}

// Whether a call was its run's latest by this time, or its first if the run hadn't begun.
spec fn is_latest(city: Network, call: Call, time: Moment) -> Bool {
  arrivals = city.runs[call.run].arrivals
  (call.position == 0 or arrivals[call.position].time <= time)
    and every later in call.position + 1..arrivals.size { arrivals[later].time > time }
}

// Whether the call's run was last seen at the stop that the row names, when the rider tapped.
spec fn is_standing(city: Network, row: TapRow, call: Call) -> Bool {
  city.has(call)
    and is_latest(city, call, row.tap_time + 15s)
    and row.stop_id is some(code)
    and city.stops.find(code) == city.arrival(call).stop
}

// Whether the row would be matched to the call if it named no stop.
spec fn fits_by_time(city: Network, row: TapRow, call: Call) -> Bool {
  fits(city, TapRow { ..row, stop_id: none }, call) and is_latest(city, call, row.tap_time + 15s)
}

pub fn locate(city: Network, row: TapRow) -> Boarding {
  // A rider is never put on a bus that doesn't fit their tap.
  claim if result is :on_run(call) { fits(city, row, call) }

  // A rider who taps where their bus is standing isn't put on another of its visits there.
  claim every call: Call {
    if is_standing(city, row, call) {
      (if fits(city, row, call) { result == :on_run(call) })
        and if result is :on_run(picked) { picked.run != call.run or picked == call }
    }
  }

  // Any other tap that names a stop is at the nearest call that fits, or else just at that stop.
  claim if row.stop_id is not none {
    every other: Call {
      if fits(city, row, other)
          and every call: Call { call.run != other.run or not is_standing(city, row, call) } {
        result is :on_run(call)
          and (city.arrival(call).time - row.tap_time).abs()
            <= (city.arrival(other).time - row.tap_time).abs()
      }
    }
  }

  claim if row.stop_id is some(code) and result is not :on_run(_) {
    result == if city.stops.find(code) is some(stop) { :at_stop(stop) } else { :unknown }
  }

  // A tap that names none is at its run's latest call, if that fits, or else unknown.
  claim if row.stop_id is none {
    result is not :at_stop(_)
      and every call: Call { (result == :on_run(call)) == fits_by_time(city, row, call) }
  }

  // Whichever of its arrivals are missing, nobody loses their bus by naming a stop on its route.
  claim if row.stop_id is some(code) and city.stops.find(code) is some(stop) {
    every call: Call {
      if fits_by_time(city, row, call) and has_route_at(city.runs, city.route(call), stop) {
        result is not :at_stop(_) | :unknown
      }
    }
  }

  run = if row.run_id is some(code) {
    city.run_begun_by(code, row.tap_time + longest_stand)
  } else {
    none
  }

  stop_code = row.stop_id else {
    return if run is some(id) and call_by_time(city, id, row.tap_time) is some(call) {
      :on_run(call)
    } else {
      :unknown
    }
  }

  stop = city.stops.find(stop_code) else return :unknown
  if run is some(id) and call_at_stop(city, id, stop, row.tap_time) is some(call) {
    :on_run(call)
  } else {
    :at_stop(stop)
  }
}

// The last stop that the run had reached, or its first if it hadn't begun.
fn latest_call(city: Network, run: RunId, time: Moment) -> Call {
  reached = city.runs[run].arrivals.partition_point(arrival => arrival.time <= time + clock_error)
  Call { run, position: if reached == 0 { 0 } else { reached - 1 } }
}

fn call_by_time(city: Network, run: RunId, time: Moment) -> Call? {
  call = latest_call(city, run, time)
  if (city.arrival(call).time - time).abs() <= longest_stand { call } else { none }
}

// If the run loops, this is the visit that it was making, or else the one that's closest in time.
fn call_at_stop(city: Network, run: RunId, stop: StopId, time: Moment) -> Call? {
  if city.arrival(latest_call(city, run, time)).stop == stop {
    return call_by_time(city, run, time)
  }

  city.calls_at(stop, time - longest_stand, time + longest_stand)
    .filter(call => call.run == run)
    .min_by(call => (city.arrival(call).time - time).abs())
}
