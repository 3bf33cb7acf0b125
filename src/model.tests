// Compares the runs, the matched taps and the journeys with a slow model, written from the rules in
// README.md and NOTES.md. Of the real code, the model relies only on the list of stops and the
// distances between them. It reads the network's runs once they're known to equal its own.
import random
import ./connections { Connection }
import ./exits { Exit }
import ./journeys { Leg, journeys_of, journeys_with_homes }
import ./limits { Limits }
import ./links { Link }
import ./model_period { ModelPeriod, random_period }
import ./network { Arrival, ArrivalRow, Builder, Call, Network, Run, RunId }
import ./pickups { Pickup }
import ./random_town { Sample, random_town }
import ./rides { Ride }
import ./stops { StopId }
import ./taps { Boarding, Cards, Tap, TapRow }
import ./town { calendar_in, town_stops }

fn listed_stop(city: Network, code: Str) -> StopId? {
  StopId(try city.stops.all.find_where(stop => stop.code == code))
}

fn model_runs(city: Network, rows: [ArrivalRow]) -> List<Run> {
  var runs = List<Run>()
  for code, reports in rows.group_by(row => copy row.run_id) {
    var distinct = List<ArrivalRow>()
    for row in reports { distinct.push_unique(row) }

    var rest = distinct.sorted_by(row => row.arrival_time).map(row => Arrival {
      stop: listed_stop(city, row.stop_id) else panic("the town's runs use its stops"),
      time: row.arrival_time,
    })

    while not rest.is_empty() {
      var size = 1
      while size < rest.size
          and reached(rest[..size]).any(each => rest[size].time <= each.time + 3h) {
        size += 1
      }

      runs.push(Run { code, route: reports[0].route_id, arrivals: reached(rest[..size]) })
      rest.remove_range(0, size)
    }
  }

  runs
}

fn reached(reports: [Arrival]) -> List<Arrival> {
  reports.chunks_by(report => report.stop).map(stand => stand[0])
}

fn model_boarding(city: Network, slack: Duration, row: TapRow) -> Boarding {
  calls = all_calls(city).filter(call => row.run_id == city.runs[call.run].code)
  near = calls.filter(call => (time_of(city, call) - row.tap_time).abs() <= 30m)
  latest = near.first().map(first => {
    calls.last_where(call => call.run == first.run and time_of(city, call) <= row.tap_time + slack)
      else Call { run: first.run, position: 0 }
  })

  if row.stop_id is some(code) {
    stop = listed_stop(city, code) else return :unknown
    if latest is some(call) and stop_of(city, call) == stop {
      return if near.has(call) { :on_run(call) } else { :at_stop(stop) }
    }

    visits = near.filter(call => stop_of(city, call) == stop)
    nearest = visits.min_by(call => (time_of(city, call) - row.tap_time).abs())
    if nearest is some(call) { return :on_run(call) }

    :on_run(by_time) =
      model_boarding(city, slack, TapRow { ..row, stop_id: none }) else return :at_stop(stop)
    on_route =
      all_calls(city).filter(call => city.runs[call.run].route == city.runs[by_time.run].route)
    is_served = on_route.any(call => stop_of(city, call) == stop)
    return if is_served { :unrecorded(by_time.run, stop) } else { :at_stop(stop) }
  }

  if latest is some(call) and near.has(call) { :on_run(call) } else { :unknown }
}

// Each card's taps. The first is on line 2 of its file, below the header.
pub fn model_cards(city: Network, sample: Sample) -> Map<Text, List<Tap>> {
  var cards = Map<Text, List<Tap>>()
  for i, row in sample.taps {
    tap = Tap {
      line: i + 2,
      time: row.tap_time,
      boarding: model_boarding(city, sample.limits.tap_slack, row),
    }

    cards.get_or_insert(row.card_id, []).push(tap)
  }

  cards
}

fn all_calls(city: Network) -> List<Call> {
  var calls = List<Call>()
  for id: RunId, run in city.runs {
    for position in 0..run.arrivals.size { calls.push(Call { run: id, position }) }
  }

  calls
}

fn time_of(city: Network, call: Call) -> Moment { city.runs[call.run].arrivals[call.position].time }

fn stop_of(city: Network, call: Call) -> StopId { city.runs[call.run].arrivals[call.position].stop }

fn run_calls(city: Network, run: RunId) -> List<Call> {
  all_calls(city).filter(call => call.run == run)
}

fn later_calls(city: Network, call: Call) -> List<Call> {
  run_calls(city, call.run).filter(each => each.position > call.position)
}

fn walk(city: Network, limits: Limits, from: Call, to: StopId) -> Duration {
  meters = city.stops.meters_between(stop_of(city, from), to)
  1s * ((meters * 60 + limits.walk_speed - 1) / limits.walk_speed)
}

pub fn tapped_stop(city: Network, tap: Tap) -> StopId? {
  match tap.boarding {
    :on_run(call) => stop_of(city, call)
    :unrecorded(_, stop) | :at_stop(stop) => stop
    :unknown => none
  }
}

// Where and when a tap's bus took the rider on, with its recorded calls before and after that.
data Aboard { run: RunId, stop: StopId, time: Moment, earlier: List<Call>, later: List<Call> }

fn aboard(city: Network, tap: Tap) -> Aboard? {
  match tap.boarding {
    :on_run(call) => Aboard {
      run: call.run,
      stop: stop_of(city, call),
      time: time_of(city, call),
      earlier: run_calls(city, call.run).filter(each => each.position < call.position),
      later: later_calls(city, call),
    }
    :unrecorded(run, stop) => Aboard {
      run,
      stop,
      time: tap.time,
      earlier: run_calls(city, run).filter(call => time_of(city, call) <= tap.time),
      later: run_calls(city, run).filter(call => time_of(city, call) > tap.time),
    }
    :at_stop(_) | :unknown => none
  }
}

pub fn tapped_run(city: Network, tap: Tap) -> RunId? { aboard(city, tap)?.run }

// The call, if any, that a second try may take as the exit of a ride with this last tap.
fn way_off(city: Network, last: Tap, following: Tap?) -> List<Call> {
  :on_run(call) = last.boarding else return []
  if following is some(next) and tapped_run(city, next) == call.run { [] } else { [call] }
}

// The best of `choices` for a rider who was bound for a stop, and next seen at `following`.
fn model_try(
  city: Network,
  limits: Limits,
  tap: Tap,
  bound_for: StopId?,
  following: Tap?,
  choices: [Call],
) -> Exit {
  boarded = aboard(city, tap) else return :unknown(:no_run)
  target =
    bound_for else return :unknown(if following is none { :last_tap } else { :next_unplaced })
  nearby = choices.filter(call => boarded.later.has(call)).filter(call => {
    meters = city.stops.meters_between(stop_of(city, call), target)
    time_of(city, call) > tap.time
      and time_of(city, call) > boarded.time
      and meters <= limits.max_walk
      and meters < city.stops.meters_between(boarded.stop, target)
  })

  if nearby.is_empty() { return :unknown(:too_far) }

  in_time = nearby.filter(call => not would_miss(city, limits, boarded, call, following))
  if in_time.is_empty() { return :unknown(:too_late) }

  plausible = in_time.filter(call => time_of(city, call) <= tap.time + limits.max_ride)
  best = plausible.min_by(call => time_of(city, call) + walk(city, limits, call, target) * 2)
  if best is some(exit) { :at(exit) } else { :unknown(:too_long) }
}

fn would_miss(city: Network, limits: Limits, boarded: Aboard, exit: Call, following: Tap?) -> Bool {
  next = following else return false
  if next.boarding is :on_run(call) and boarded.earlier.has(call) { return true }

  stop = tapped_stop(city, next) else stop_of(city, exit)
  ready = time_of(city, exit) + walk(city, limits, exit, stop)
  onward: List<Call> = aboard(city, next)?.later else []
  ready > next.time or onward.any(later => ready > time_of(city, later))
}

// Both tries, for a ride with these taps.
fn model_exit(city: Network, limits: Limits, taps: [Tap], bound_for: StopId?, next: Tap?) -> Exit {
  (first, last) = (taps[0], taps[taps.size - 1])
  first_try = model_try(city, limits, last, bound_for, next, all_calls(city))
  second_try = model_try(city, limits, first, bound_for, next, way_off(city, last, next))
  [first_try, second_try].first_where(exit => exit is :at(_)) else first_try
}

fn model_passed(
  city: Network,
  from: Moment,
  next: Tap,
  boarded: Aboard,
  exit: Call?,
) -> List<Call> {
  goal = exit else boarded.later.last() else return []
  all_calls(city)
    .filter(call => {
      call.run != boarded.run
        and stop_of(city, call) == boarded.stop
        and from <= time_of(city, call) <= next.time
        and time_of(city, call) < boarded.time
        and (exit is not none or city.runs[call.run].route == city.runs[boarded.run].route)
        and later_calls(city, call).any(later => {
          stop_of(city, later) == stop_of(city, goal) and time_of(city, later) < time_of(city, goal)
        })
    })
    .sorted_by(call => time_of(city, call))
}

// `starts` has the stops where the journey's rides began.
fn model_link(city: Network, limits: Limits, starts: [StopId], exit: Call, onward: Ride) -> Link {
  next = onward.taps[0]
  next_exit: Call? = if onward.exit is :at(call) { call } else { none }
  boarded = aboard(city, next) else return :unknown
  turn = boarded.stop
  on_foot = walk(city, limits, exit, turn)
  ready = time_of(city, exit) + on_foot
  if next.time - ready > limits.max_wait { return :stay }

  ends: List<Call> = if next_exit is some(call) { [call] } else { boarded.later }
  turned_back = starts.any(start => ends.any(end => {
    direct = city.stops.meters_between(start, stop_of(city, end))
    by_turn =
      city.stops.meters_between(start, turn) + city.stops.meters_between(turn, stop_of(city, end))
    by_turn > 3 * direct and (next_exit is not none or direct <= limits.max_walk)
  }))

  passed = model_passed(city, ready + limits.margin, next, boarded, next_exit)
  connection = Connection {
    exit,
    pickup: Pickup {
      run: boarded.run,
      stop: turn,
      time: boarded.time,
      behind: boarded.earlier.size,
      ahead: run_calls(city, boarded.run).size - boarded.later.size,
    },
    walk: on_foot,
    wait: next.time - ready,
    passed,
  }

  same_route = city.runs[exit.run].route == city.runs[boarded.run].route
  first_bus = run_calls(city, exit.run)
  other_branch = next_exit is some(end) and first_bus.all(call => {
    city.stops.meters_between(stop_of(city, call), stop_of(city, end)) > limits.max_walk
  })

  if turned_back {
    :errand(connection, :turned_back)
  } else if passed.size > 0 and next.time > time_of(city, passed[0]) + limits.patience {
    :errand(connection, :let_pass)
  } else if same_route and later_calls(city, exit).size > 0 and not other_branch {
    :errand(connection, :same_route)
  } else {
    :transfer(connection)
  }
}

fn model_is_repeat(city: Network, limits: Limits, tap: Tap, next: Tap) -> Bool {
  first = aboard(city, tap) else return false
  second = aboard(city, next) else return false
  if first.run != second.run { return false }

  inferred = model_try(city, limits, tap, second.stop, next, all_calls(city))
  if next.time > tap.time + limits.max_ride and inferred is :unknown(_) { return false }
  if first.stop == second.stop { return first == Aboard { ..second, time: first.time } }

  is_ahead =
    run_calls(city, first.run).all(call => first.later.has(call) or second.earlier.has(call))
  has_left = inferred is :at(exit)
    and second.earlier.has(exit)
    and (next.time > tap.time + limits.max_ride or later_calls(city, exit).any(call => {
      second.earlier.has(call)
        and city.stops.meters_between(stop_of(city, call), second.stop) > limits.max_walk
    }))

  is_ahead and not has_left
}

// The legs of each of one card's journeys.
pub fn model_journeys(city: Network, limits: Limits, taps: [Tap]) -> List<List<Leg>> {
  in_order = taps.sorted_by(tap => tap.time)
  var groups = List<List<Tap>>()
  for i, tap in in_order {
    if i == 0 or not model_is_repeat(city, limits, in_order[i - 1], tap) { groups.push([]) }
    groups[groups.size - 1].push(tap)
  }

  rides = List.filled_by(groups.size, i => {
    next = groups.get(i + 1).map(following => following[0])
    next_stop = if next is some(tap) { tapped_stop(city, tap) } else { none }
    Ride { taps: groups[i], exit: model_exit(city, limits, groups[i], next_stop, next) }
  })

  var journeys = List<List<Leg>>(), legs = List<Leg>(), starts = List<StopId>()
  for i, ride in rides {
    var then = Link.unknown
    if ride.exit is :at(exit) and aboard(city, ride.taps[0]) is some(boarded) {
      starts.push(boarded.stop)
      then = model_link(city, limits, starts, exit, rides[i + 1])
    }

    legs.push(Leg { ride, then })
    if then is not :transfer(_) {
      journeys.push(replace(edit legs, []))
      starts.clear()
    }
  }

  journeys
}

fn model_home_exit(
  city: Network,
  limits: Limits,
  days: ModelPeriod,
  rides: [Ride],
  ride: Ride,
) -> Call? {
  day = days.service_day(ride.taps[0].time)
  that_day = rides.filter(each => days.service_day(each.taps[0].time) == day)
  if that_day.last() != ride or ride.exit is :at(_) { return none }

  home = try tapped_stop(city, that_day[0].taps[0])
  following = rides.get((try rides.find(ride)) + 1).map(next => next.taps[0])
  if model_exit(city, limits, ride.taps, home, following) is :at(exit) { exit } else { none }
}

// What `--assume-home` makes of one card's journeys. Only the zone and start of `days` matter.
pub fn model_homes(
  city: Network,
  limits: Limits,
  days: ModelPeriod,
  journeys: [List<Leg>],
) -> List<List<Leg>> {
  rides = journeys.flat_map(legs => legs.map(leg => leg.ride))
  journeys.map(legs => legs.map(leg => {
    exit = model_home_exit(city, limits, days, rides, leg.ride) else return leg
    Leg { ride: Ride { taps: leg.ride.taps, exit: :at(exit) }, then: :home }
  }))
}

// The real network, which has to have the model's runs.
pub fn checked_network(sample: Sample) -> Network {
  var builder = Builder(town_stops())
  for row in sample.arrivals { builder.add(row) }

  city = builder.finish()
  expect city.runs == model_runs(city, sample.arrivals)
  city
}

fn kinds_of(city: Network, leg: Leg) -> List<Text> {
  exit = match leg.ride.exit {
    :at(call) => if leg.ride.taps.last()?.boarding == :on_run(call) { "tapped" } else { "exit" }
    :unknown(reason) => reason.name
  }

  then = match leg.then {
    :transfer(connection) if connection.pickup.behind == connection.pickup.ahead => "unrecorded"
    :transfer(connection)
      if city.route(connection.exit) == connection.pickup.route(city)
        and later_calls(city, connection.exit).size > 0 => "branch"
    :transfer(connection) => if connection.passed.is_empty() { "first_bus" } else { "later_bus" }
    :errand(_, sign) => sign.name
    :stay => "stay"
    :home => "home"
    :unknown => "unknown"
  }

  [exit, then]
}

// The two tests below compare at least 600 towns, and draw more until each rare kind has turned up.
// If one is still missing at the end, the program did match the model in every town. That points to
// random_town.tests, which no longer makes that kind often enough, and not to a bug in the program.
fn needs_another_town(town_count: Int, seen: Set<Text>, wanted: Set<Text>) -> Bool {
  town_count < 600 or (town_count < 3000 and not seen.has_all(wanted))
}

fn set_of_words(words: Str) -> Set<Text> { Set.of(words.words().map(word => copy word)) }

test "journeys match the model, in towns that have every kind of exit and link" {
  set_time_limit(120s)
  exits = "exit tapped no_run last_tap next_unplaced too_far too_late too_long"
  transfers = "first_bus later_bus branch unrecorded"
  ends = "turned_back let_pass same_route stay unknown"
  wanted = set_of_words("{exits} {transfers} {ends}")
  var rng = random.new(1), seen = Set<Text>(), town_count = 0
  while needs_another_town(town_count, seen, wanted) {
    town_count += 1
    sample = random_town(edit rng)
    city = checked_network(sample)
    var cards = Cards()
    for i, row in sample.taps { cards.add(city, sample.limits.tap_slack, row, i + 2) }

    expect cards.taps == model_cards(city, sample)
    for _, taps in cards.taps {
      journeys = journeys_of(city, sample.limits, taps).map(journey => copy journey.legs)
      expect journeys == model_journeys(city, sample.limits, taps)
      for legs in journeys { seen.extend(legs.flat_map(leg => kinds_of(city, leg))) }
    }
  }

  // This checks the random towns, and not the program. See `needs_another_town`.
  expect seen == wanted
}

test "exits for home match the model, on rides that had none for various reasons" {
  set_time_limit(120s)
  reasons = "was_last_tap was_next_unplaced was_too_far was_too_late was_too_long"
  wanted = set_of_words("{reasons} exit tapped home")
  var rng = random.new(2), seen = Set<Text>(), town_count = 0
  while needs_another_town(town_count, seen, wanted) {
    town_count += 1
    sample = random_town(edit rng)
    city = checked_network(sample)
    for _, taps in model_cards(city, sample) {
      // The card's own times are used, so that a day often starts between two of its taps.
      days = random_period(edit rng, taps.map(tap => tap.time))
      calendar = calendar_in(days.name, days.day_start else "04:00")
      plain = model_journeys(city, sample.limits, taps)
      journeys =
        journeys_with_homes(city, sample.limits, :yes(calendar), taps).map(each => copy each.legs)
      expect journeys == model_homes(city, sample.limits, days, plain)
      for n, legs in plain {
        if journeys[n] != legs and legs[legs.size - 1].ride.exit is :unknown(reason) {
          seen.add("was_{reason.name}")
          seen.extend(kinds_of(city, journeys[n][legs.size - 1]))
        }
      }
    }
  }

  // This checks the random towns, and not the program. See `needs_another_town`.
  expect seen == wanted
}
