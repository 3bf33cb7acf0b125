// What the vehicles did: each run's arrivals in order, and the runs that reached each stop.
import csv
import ./stops { Code, StopId, Stops }

// Feeds often use a run's id again each day. Without this split, today's rider could be given an
// exit on tomorrow's bus.
const longest_gap_in_run = 3h

pub data ArrivalRow { run_id: Code, route_id: Code, stop_id: Code, arrival_time: Moment }

pub ArrivalRow is csv.Csv

pub data Arrival { stop: StopId, time: Moment }

// One trip of one vehicle. Its arrivals are in order of time.
pub data Run { code: Text, route: Text, arrivals: List<Arrival> }
pub type RunId = index of Network.runs

// Whether the run goes from stop to stop in order of time, with at most three hours between them.
spec fn Run.is_one_trip(self) -> Bool {
  @arrivals.size > 0 and every i in 1..@arrivals.size {
    @arrivals[i].stop != @arrivals[i - 1].stop
      and @arrivals[i].time - @arrivals[i - 1].time <= 3h
      and every earlier in 0..i { @arrivals[earlier].time <= @arrivals[i].time }
  }
}

spec fn Run.is_part_of(self, whole: Run) -> Bool {
  @code == whole.code
    and @route == whole.route
    and every arrival in @arrivals { whole.arrivals.has(arrival) }
}

// Whether the run had reached a report's stop by its time, not over three hours before, and no
// other stop since.
spec fn Run.covers(self, report: Arrival) -> Bool {
  any i, arrival in @arrivals {
    arrival.stop == report.stop
      and 0s <= report.time - arrival.time <= 3h
      and if @arrivals.get(i + 1) is some(next) { next.time >= report.time }
  }
}

// One of a run's arrivals. A run that loops has several calls at the same stop.
pub data Call { run: RunId, position: Size }

pub type Network {
  pub readonly stops: Stops,
  pub readonly runs: List<Run>,
  calls_by_stop: SideTable<StopId, List<Call>>,  // Each list is in order of time.
  runs_by_code: Map<Text, List<RunId>>,          // So is each of these.
  stops_by_route: Map<Text, Set<StopId>>,
}
  claim every run in @runs { run.is_one_trip() }
  claim are_apart(@runs)
  claim is_index_by_code(@runs_by_code, @runs)
  claim is_index_by_route(@stops_by_route, @runs)
  claim every stop, calls in @calls_by_stop.items {
    are_calls_at(@runs, stop, calls) and are_in_order(@runs, calls)
  }

// Whether the runs that share a code are in order of time, and over three hours apart.
spec fn are_apart(runs: [Run]) -> Bool {
  every i in 0..runs.size {
    every j in 0..i {
      runs[j].code != runs[i].code or runs[j].ends_long_before(runs[i])
    }
  }
}

spec fn Run.ends_long_before(self, later: Run) -> Bool {
  @arrivals.last() is some(end)
    and later.arrivals.first() is some(start)
    and start.time - end.time > 3h
}

// Whether each code has all of its runs, in order, and no others.
spec fn is_index_by_code(index: Map<Text, List<RunId>>, runs: [Run]) -> Bool {
  (every code, ids in index {
    every i, id in ids {
      Int(id) < runs.size and runs[Int(id)].code == code and every j in 0..i { ids[j] < id }
    }
  })
    and every id: RunId {
      if runs.get(Int(id)) is some(run) { index.get(run.code) is some(ids) and ids.has(id) }
    }
}

// Whether each route has all the stops where its runs are recorded, and no others.
spec fn is_index_by_route(index: Map<Text, Set<StopId>>, runs: [Run]) -> Bool {
  every route: Text {
    every stop: StopId {
      (index.get(route) is some(served) and served.has(stop)) == has_route_at(runs, route, stop)
    }
  }
}

spec fn is_call_at(runs: [Run], stop: Int, call: Call) -> Bool {
  Int(call.run) < runs.size
    and call.position < runs[Int(call.run)].arrivals.size
    and Int(runs[Int(call.run)].arrivals[call.position].stop) == stop
}

// Whether these are all of the stop's calls, and no others.
spec fn are_calls_at(runs: [Run], stop: Int, calls: [Call]) -> Bool {
  (every call in calls { is_call_at(runs, stop, call) }) and every call: Call {
    if is_call_at(runs, stop, call) { calls.has(call) }
  }
}

spec fn are_in_order(runs: [Run], calls: [Call]) -> Bool {
  every i in 0..calls.size {
    every j in 0..i { time_of(runs, calls[j]) <= time_of(runs, calls[i]) }
  }
}

spec fn time_of(runs: [Run], call: Call) -> Moment {
  runs[Int(call.run)].arrivals[call.position].time
}

// Collects arrivals, which may come in any order.
pub type Builder { stops: Stops, runs: Map<Text, Run> = Map() }
  claim every code, run in @runs { run.code == code }

pub type BadArrival = unknown_stop(Text) | two_routes(run: Text, Text, Text)

pub BadArrival is Shown {
  fn text(self) -> LogLine {
    match self {
      :unknown_stop(code) => "stop {code} isn't in the list of stops"
      :two_routes(run, first, second) => "run {run} is on both route {first} and route {second}"
    }
  }
}

pub fn Builder.new(take stops: Stops) -> Builder { Builder { stops } }

pub fn Builder.add(edit self, row: ArrivalRow) {
  // An arrival is only refused for an unlisted stop, or a second route.
  claim fails
    == ((old @stops).find(row.stop_id) is none
      or ((old @runs).get(row.run_id) is some(run) and run.route != row.route_id))

  // Otherwise it's recorded under its own run's id, and no other.
  claim if succeeds {
    @runs.get(row.run_id) is some(run)
      and run.route == row.route_id
      and @stops.find(row.stop_id) is some(stop)
      and run.arrivals
        == ((old @runs).get(row.run_id)?.arrivals else [])
          + [Arrival { stop, time: row.arrival_time }]
  }

  claim every other: Text {
    other == row.run_id or @runs.get(other) == (old @runs).get(other)
  }

  stop = @stops.find(row.stop_id) else fail BadArrival.unknown_stop(row.stop_id)
  edit run = @runs.get_or_insert_by(row.run_id, () => Run {
    code: row.run_id,
    route: row.route_id,
    arrivals: [],
  })

  if run.route != row.route_id {
    fail BadArrival.two_routes(run.code, run.route, row.route_id)
  }

  run.arrivals.push(Arrival { stop, time: row.arrival_time })
}

pub fn Builder.finish(take self) -> Network {
  // A run has only the arrivals that were recorded under its id.
  claim every run in result.runs {
    (old self).runs.get(run.code) is some(whole) and run.is_part_of(whole)
  }

  // None is lost, though one that repeats a stop may be merged into the first.
  claim every code, whole in (old self).runs {
    every report in whole.arrivals {
      any run in result.runs { run.code == code and run.covers(report) }
    }
  }

  Builder { stops, runs: recorded } = take self
  var runs = List<Run>()
  for _, run in recorded {
    invariant every trip in runs { not _rest.has(trip.code) }

    runs.append(separate_trips(run))
  }

  calls_by_stop = index_by_stop(stops, runs)
  runs_by_code = index_by_code(runs)
  stops_by_route = index_by_route(runs)
  Network { stops, runs, calls_by_stop, runs_by_code, stops_by_route }
}

fn index_by_code(runs: [Run]) -> Map<Text, List<RunId>> {
  claim is_index_by_code(result, runs)

  var index = Map<Text, List<RunId>>()
  for id, run in runs {
    invariant is_index_by_code(index, runs[..id])

    index.get_or_insert(run.code, []).push(RunId(id))
  }

  index
}

fn index_by_route(runs: [Run]) -> Map<Text, Set<StopId>> {
  claim is_index_by_route(result, runs)

  var index = Map<Text, Set<StopId>>()
  for id, run in runs {
    invariant is_index_by_route(index, runs[..id])

    index.get_or_insert(run.route, Set()).extend(run.arrivals.map(arrival => arrival.stop))
  }

  index
}

fn index_by_stop(stops: Stops, runs: [Run]) -> SideTable<StopId, List<Call>> {
  claim every stop, calls in result.items {
    are_calls_at(runs, stop, calls) and are_in_order(runs, calls)
  }

  var index = group_by_stop(stops, runs)
  for edit calls in index.items {
    calls.sort_by(call => runs[Int(call.run)].arrivals[call.position].time)
  }

  index
}

fn group_by_stop(stops: Stops, runs: [Run]) -> SideTable<StopId, List<Call>> {
  claim every stop, calls in result.items { are_calls_at(runs, stop, calls) }

  var index = SideTable<StopId, List<Call>>.filled(stops.all, [])
  for id, run in runs {
    for position, arrival in run.arrivals {
      invariant every stop, calls in index.items {
        is_grouped_until(runs, stop, calls, id, position)
      }

      index[arrival.stop].push(Call { run: RunId(id), position })
    }
  }

  index
}

// Like `are_calls_at`, but the calls from this run's position onward may still be missing.
spec fn is_grouped_until(runs: [Run], stop: Int, calls: [Call], run: Int, position: Int) -> Bool {
  (every call in calls { is_call_at(runs, stop, call) }) and every call: Call {
    if is_call_at(runs, stop, call)
        and (Int(call.run) < run or (Int(call.run) == run and call.position < position)) {
      calls.has(call)
    }
  }
}

// A vehicle that reports the same stop several times in a row reached it at the first of them. A
// gap counts from then, or one that reported its terminal all night would join two days' trips.
fn separate_trips(recorded: Run) -> List<Run> {
  claim every trip in result { trip.is_one_trip() and trip.is_part_of(recorded) }
  claim are_apart(result)
  claim every report in recorded.arrivals {
    any trip in result { trip.covers(report) }
  }

  var trips = List<Run>()

  // An arrival that's listed twice needn't sort next to its copy, if another has the same time.
  in_order = Set.of(recorded.arrivals).keys().sorted_by(arrival => arrival.time)
  for i, arrival in in_order {
    invariant every report in in_order[..i] {
      any trip in trips { trip.covers(report) }
    }

    invariant if trips.last() is some(trip) and trip.arrivals.last() is some(last) {
      i > 0 and last.time <= in_order[i - 1].time
    }

    if edit trips.last() is some(trip)
        and trip.arrivals.last() is some(last)
        and arrival.time - last.time <= longest_gap_in_run {
      if arrival.stop != last.stop { trip.arrivals.push(arrival) }
    } else {
      trips.push(Run { code: recorded.code, route: recorded.route, arrivals: [arrival] })
    }
  }

  trips
}

pub spec fn Network.has(self, call: Call) -> Bool {
  0 <= Int(call.run) < @runs.size and call.position < @runs[call.run].arrivals.size
}

pub spec fn Network.stop_of(self, call: Call) -> StopId? {
  if @has(call) { @runs[call.run].arrivals[call.position].stop } else { none }
}

// Whether some run of the route is recorded at the stop.
pub spec fn has_route_at(runs: [Run], route: Str, stop: StopId) -> Bool {
  any run in runs {
    run.route == route and any arrival in run.arrivals { arrival.stop == stop }
  }
}

pub fn Network.arrival(self, call: Call) -> Arrival { @runs[call.run].arrivals[call.position] }

pub fn Network.route(self, call: Call) -> Str { @runs[call.run].route }

// Whether this run, or any other on its route, is recorded at the stop.
pub fn Network.is_on_route(self, run: RunId, stop: StopId) -> Bool {
  claim result == has_route_at(@runs, @runs[run].route, stop)

  @stops_by_route[@runs[run].route].has(stop)
}

// The arrivals that the run still had ahead of it.
pub fn Network.arrivals_after(self, call: Call) -> [Arrival] {
  @runs[call.run].arrivals[call.position + 1..]
}

// The calls at a stop from `earliest` to `latest`, both included, in order of time.
pub fn Network.calls_at(self, stop: StopId, earliest: Moment, latest: Moment) -> [Call] {
  claim every call in result {
    @has(call) and @arrival(call).stop == stop and earliest <= @arrival(call).time <= latest
  }

  claim every call: Call {
    if @has(call) and @arrival(call).stop == stop and earliest <= @arrival(call).time <= latest {
      result.has(call)
    }
  }

  calls = @calls_by_stop[stop][..]
  from_earliest = calls[calls.partition_point(call => @arrival(call).time < earliest)..]
  from_earliest[..from_earliest.partition_point(call => @arrival(call).time <= latest)]
}

pub spec fn Network.has_begun(self, id: RunId, code: Str, time: Moment) -> Bool {
  Int(id) < @runs.size and @runs[id].code == code and @runs[id].arrivals[0].time <= time
}

// The last run with this code that had begun by the given time.
pub fn Network.run_begun_by(self, code: Str, time: Moment) -> RunId? {
  claim if result is some(id) { @has_begun(id, code, time) }
  claim every other: RunId {
    if @has_begun(other, code, time) { result is some(id) and other <= id }
  }

  ids = try @runs_by_code.get(code)
  ids[..ids.partition_point(id => @runs[id].arrivals[0].time <= time)].last()
}
