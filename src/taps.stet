// Matches each tap to the place where the rider boarded, and gathers the taps of each card.
import csv
import ./limits { Slack }
import ./network { Arrival, Call, Network, RunId, has_route_at }
import ./pickups { Pickup }
import ./stops { Code, StopId }

// A tap can be this far from its bus's arrival, since a bus may stand at a terminal.
const longest_stand = 30m

pub data TapRow { card_id: Code, tap_time: Moment, run_id: Text?, stop_id: Text? = none }

pub TapRow is csv.Csv

// As much as the records say about where a rider boarded. With `unrecorded`, the run's arrival at
// that stop is missing. It has no Call, so it can't be taken for an exit or a bus let pass.
pub type Boarding = on_run(Call) | unrecorded(RunId, StopId) | at_stop(StopId) | unknown

// `line` is the tap's line in its file.
pub data Tap { line: Int, time: Moment, boarding: Boarding }

// Where the tap's `Boarding` falls along its run, if it has one.
pub fn Tap.pickup(self, city: Network) -> Pickup? {
  claim (result is none) == (@boarding is :at_stop(_) | :unknown)
  claim if @boarding is :on_run(call) and result is some(pickup) {
    pickup.run == call.run
      and city.arrival(call) == Arrival { stop: pickup.stop, time: pickup.time }
      and pickup.behind == call.position == pickup.ahead - 1
  }

  // An arrival that's missing was at the tap's time, after every recorded one up to then.
  claim if @boarding is :unrecorded(run, stop) and result is some(pickup) {
    (pickup.run, pickup.stop, pickup.time) == (run, stop, @time)
      and pickup.behind == pickup.ahead
      and pickup.ahead <= city.runs[run].arrivals.size
      and every i, arrival in city.runs[run].arrivals {
        (i < pickup.ahead) == (arrival.time <= @time)
      }
  }

  // A call is before or after a recorded pickup by its order, and an unrecorded one by its time.
  claim if result is some(pickup) {
    every other: Call {
      sides = (pickup.is_after(other), pickup.is_before(other))
      if other.run != pickup.run {
        sides == (false, false)
      } else if @boarding is :on_run(call) {
        sides == (other.position < call.position, other.position > call.position)
      } else if city.has(other) {
        sides == (city.arrival(other).time <= @time, city.arrival(other).time > @time)
      }
    }
  }

  match @boarding {
    :on_run(call) => {
      Arrival { stop, time } = city.arrival(call)
      Pickup { run: call.run, stop, time, behind: call.position, ahead: call.position + 1 }
    }
    :unrecorded(run, stop) => {
      reached = city.runs[run].arrivals.partition_point(arrival => arrival.time <= @time)
      Pickup { run, stop, time: @time, behind: reached, ahead: reached }
    }
    :at_stop(_) | :unknown => none
  }
}

// Whether the second tap is on the first one's run, and no further back along it.
pub spec fn follow_on_one_run(city: Network, first: Tap, second: Tap) -> Bool {
  first.pickup(city) is some(start)
    and second.pickup(city) is some(again)
    and again.run == start.run
    and not again.is_earlier_than(start)
}

pub fn Tap.stop(self, city: Network) -> StopId? {
  match @boarding {
    :on_run(call) => city.arrival(call).stop
    :unrecorded(_, stop) | :at_stop(stop) => stop
    :unknown => none
  }
}

// The latest that the rider can have boarded. A tap that names its stop may come after the bus had
// reached the next one, if the rider paid late or the fare box's clock is fast.
pub fn Tap.boarded_by(self, city: Network) -> Moment {
  if @pickup(city) is some(pickup) and pickup.arrivals_ahead(city).first() is some(following) {
    min(@time, following.time)
  } else {
    @time
  }
}

// Every tap that was read, by card, in the order of the file.
pub type Cards { pub readonly taps: Map<Text, List<Tap>> = Map() }

pub fn Cards.new() -> Cards { Cards {} }

pub spec fn Cards.tap_count(self) -> Int { @taps.values().sum(taps => taps.size) }

pub fn Cards.add(edit self, city: Network, slack: Slack, row: TapRow, line: Int) {
  // A tap is kept under its own card, even if it matches no run or stop.
  claim @tap_count() == (old self).tap_count() + 1
  claim @taps.get(row.card_id) is some(taps)
    and taps.last() is some(tap)
    and tap == Tap { line, time: row.tap_time, boarding: locate(city, slack, row) }
  claim @taps.get(row.card_id) is some(taps)
    and taps[..taps.size - 1] == ((old @taps).get(row.card_id) else [])
  claim every other: Text {
    other == row.card_id or @taps.get(other) == (old @taps).get(other)
  }

  tap = Tap { line, time: row.tap_time, boarding: locate(city, slack, row) }
  @taps.get_or_insert(row.card_id, []).push(tap)
}

// Whether a call has the row's run id and any stop that it names, and is within 30 minutes of it.
spec fn fits(city: Network, row: TapRow, call: Call) -> Bool {
  if not city.has(call) { return false }

  arrival = city.arrival(call)
  row.run_id == city.runs[call.run].code
    and -30m <= arrival.time - row.tap_time <= 30m
    and if row.stop_id is some(code) { city.stops.find(code) == arrival.stop }
}

// Whether a call was its run's latest by this time, or its first if the run hadn't begun.
spec fn is_latest(city: Network, call: Call, time: Moment) -> Bool {
  arrivals = city.runs[call.run].arrivals
  (call.position == 0 or arrivals[call.position].time <= time)
    and every later in call.position + 1..arrivals.size { arrivals[later].time > time }
}

// Whether the call's run was last seen at the stop that the row names, when the rider tapped.
spec fn is_standing(city: Network, slack: Slack, row: TapRow, call: Call) -> Bool {
  city.has(call)
    and is_latest(city, call, row.tap_time + slack)
    and row.stop_id is some(code)
    and city.stops.find(code) == city.arrival(call).stop
}

// Whether the row would be matched to the call if it named no stop.
spec fn fits_by_time(city: Network, slack: Slack, row: TapRow, call: Call) -> Bool {
  fits(city, TapRow { ..row, stop_id: none }, call) and is_latest(city, call, row.tap_time + slack)
}

pub fn locate(city: Network, slack: Slack, row: TapRow) -> Boarding {
  // A rider is never put on a bus that doesn't fit their tap.
  claim if result is :on_run(call) { fits(city, row, call) }

  // A rider who taps where their bus is standing isn't put on another of its visits there.
  claim every call: Call {
    if is_standing(city, slack, row, call) {
      (if fits(city, row, call) { result == :on_run(call) })
        and if result is :on_run(picked) { picked.run != call.run or picked == call }
    }
  }

  // Any other tap that names a stop is at the nearest call that fits.
  claim if row.stop_id is not none {
    every other: Call {
      if fits(city, row, other) and every call: Call {
        call.run != other.run or not is_standing(city, slack, row, call)
      } {
        result is :on_run(call)
          and (city.arrival(call).time - row.tap_time).abs()
            <= (city.arrival(other).time - row.tap_time).abs()
      }
    }
  }

  // If none does, it's only put on a run that fits its time, and whose route has that stop.
  claim if result is :unrecorded(run, stop) {
    row.stop_id is some(code)
      and city.stops.find(code) == stop
      and has_route_at(city.runs, city.runs[run].route, stop)
      and any call: Call { call.run == run and fits_by_time(city, slack, row, call) }
  }

  // Otherwise it's just at that stop.
  claim if row.stop_id is some(code) and result is not :on_run(_) | :unrecorded(_, _) {
    result == if city.stops.find(code) is some(stop) { :at_stop(stop) } else { :unknown }
  }

  // A tap that names none is at its run's latest call, if that fits, or else unknown.
  claim if row.stop_id is none {
    result is not :at_stop(_) and every call: Call {
      (result == :on_run(call)) == fits_by_time(city, slack, row, call)
    }
  }

  // Whichever of its arrivals are missing, nobody loses their bus by naming a stop on its route.
  claim if row.stop_id is some(code) and city.stops.find(code) is some(stop) {
    every call: Call {
      if fits_by_time(city, slack, row, call) and has_route_at(city.runs, city.route(call), stop) {
        result is not :at_stop(_) | :unknown
      }
    }
  }

  run = if row.run_id is some(code) {
    city.run_begun_by(code, row.tap_time + longest_stand)
  } else {
    none
  }

  stop_code = row.stop_id else {
    return if run is some(id) and call_by_time(city, slack, id, row.tap_time) is some(call) {
      :on_run(call)
    } else {
      :unknown
    }
  }

  stop = city.stops.find(stop_code) else return :unknown
  id = run else return :at_stop(stop)
  if call_at_stop(city, slack, id, stop, row.tap_time) is some(call) {
    :on_run(call)
  } else if call_by_time(city, slack, id, row.tap_time) is not none and city.is_on_route(id, stop) {
    :unrecorded(id, stop)
  } else {
    :at_stop(stop)
  }
}

// The last stop that the run had reached, or its first if it hadn't begun.
fn latest_call(city: Network, slack: Slack, run: RunId, time: Moment) -> Call {
  reached = city.runs[run].arrivals.partition_point(arrival => arrival.time <= time + slack)
  Call { run, position: if reached == 0 { 0 } else { reached - 1 } }
}

fn call_by_time(city: Network, slack: Slack, run: RunId, time: Moment) -> Call? {
  call = latest_call(city, slack, run, time)
  if (city.arrival(call).time - time).abs() <= longest_stand { call } else { none }
}

// If the run loops, this is the visit that it was making, or else the one that's closest in time.
fn call_at_stop(city: Network, slack: Slack, run: RunId, stop: StopId, time: Moment) -> Call? {
  if city.arrival(latest_call(city, slack, run, time)).stop == stop {
    return call_by_time(city, slack, run, time)
  }

  city.calls_at(stop, time - longest_stand, time + longest_stand)
    .filter(call => call.run == run)
    .min_by(call => (city.arrival(call).time - time).abs())
}
