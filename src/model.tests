// Compares the journeys with a slow model, written from README.md's rules, in small random towns
// that are full of loops, ties and repeated taps. Of the real code, the model uses only the
// network's list of runs and the distance between two stops.
import random
import ./journeys { Leg, journeys_of }
import ./limits { Limits }
import ./network { Call, Network, RunId }
import ./stops { StopId }
import ./taps { Tap }
import ./town { town }

const corners = ["a1", "b1", "d1", "d1x", "d2", "d4", "g4"]

fn random_town(edit rng: random.Rng) -> Network {
  runs = List.filled_by(16, number => {
    var run = "{["A", "B", "C"][rng.below(3)]}{number}", minute = rng.below(80)
    for _ in 0..1 + rng.below(5) {
      run += " {corners[rng.below(corners.size)]}@8:{minute}"
      minute += rng.below(5)
    }

    run
  })

  town(runs.map(run => run[..]))
}

fn random_taps(edit rng: random.Rng, city: Network) -> List<Tap> {
  calls = all_calls(city)
  var taps = List<Tap>()
  for line in 0..rng.below(8) {
    call = calls[rng.below(calls.size)]
    time = time_of(city, call) + 1m * (rng.below(3) - 1)
    taps.push(match rng.below(12) {
      0 => Tap { line, time, boarding: :unknown }
      1 => Tap { line, time, boarding: :at_stop(stop_of(city, call)) }
      2 if line > 0 => Tap { ..taps[line - 1], line }
      else => Tap { line, time, boarding: :on_run(call) }
    })
  }

  taps
}

fn all_calls(city: Network) -> List<Call> {
  var calls = List<Call>()
  for id: RunId, run in city.runs {
    for position in 0..run.arrivals.size { calls.push(Call { run: id, position }) }
  }

  calls
}

fn time_of(city: Network, call: Call) -> Moment { city.runs[call.run].arrivals[call.position].time }

fn stop_of(city: Network, call: Call) -> StopId { city.runs[call.run].arrivals[call.position].stop }

fn later_calls(city: Network, call: Call) -> List<Call> {
  all_calls(city).filter(each => each.run == call.run and each.position > call.position)
}

fn walk(city: Network, from: StopId, to: StopId) -> Duration {
  1s * ((city.stops.meters_between(from, to) * 60 + 69) / 70)
}

fn model_exit(city: Network, tap: Tap, next: Tap) -> Call? {
  :on_run(boarded) = tap.boarding else return none
  target = match next.boarding {
    :on_run(call) => stop_of(city, call)
    :at_stop(stop) => stop
    :unknown => return none
  }

  later_calls(city, boarded)
    .filter(call => {
      meters = city.stops.meters_between(stop_of(city, call), target)
      time_of(city, call) > tap.time
        and meters <= 800
        and meters < city.stops.meters_between(stop_of(city, boarded), target)
        and time_of(city, call) + walk(city, stop_of(city, call), target) <= next.time
    })
    .min_by(call => time_of(city, call) + walk(city, stop_of(city, call), target) * 2)
}

fn model_passed(city: Network, ready: Moment, next: Tap, boarded: Call, exit: Call?) -> List<Call> {
  goal = exit else later_calls(city, boarded).last() else return []
  all_calls(city)
    .filter(call => {
      call.run != boarded.run
        and stop_of(city, call) == stop_of(city, boarded)
        and ready + 2m <= time_of(city, call) <= next.time
        and time_of(city, call) < time_of(city, boarded)
        and (exit is not none or city.runs[call.run].route == city.runs[boarded.run].route)
        and later_calls(city, call).any(later => {
          stop_of(city, later) == stop_of(city, goal) and time_of(city, later) < time_of(city, goal)
        })
    })
    .sorted_by(call => time_of(city, call))
}

// `starts` has the stops where the journey's rides began.
fn model_link(city: Network, starts: [StopId], exit: Call, next: Tap, next_exit: Call?) -> Text {
  :on_run(boarded) = next.boarding else return "unknown"
  turn = stop_of(city, boarded)
  ready = time_of(city, exit) + walk(city, stop_of(city, exit), turn)
  if next.time - ready > 1h { return "stay" }

  ends: List<Call> = if next_exit is some(call) { [call] } else { later_calls(city, boarded) }
  turned_back = starts.any(start => ends.any(end => {
    direct = city.stops.meters_between(start, stop_of(city, end))
    by_turn =
      city.stops.meters_between(start, turn) + city.stops.meters_between(turn, stop_of(city, end))
    by_turn > 3 * direct and (next_exit is not none or direct <= 800)
  }))

  passed = model_passed(city, ready, next, boarded, next_exit)
  same_route = city.runs[exit.run].route == city.runs[boarded.run].route
  verdict = if turned_back {
    "turned_back"
  } else if passed.size > 0 and next.time > time_of(city, passed[0]) + 10m {
    "let_pass"
  } else if same_route and later_calls(city, exit).size > 0 {
    "same_route"
  } else {
    "transfer"
  }

  "{verdict} {next.time - time_of(city, exit)} {passed}"
}

// A ride's journey, its taps, its exit, and what came after it.
type Outcome = (Int, List<Tap>, Call?, Text)

fn model(city: Network, taps: [Tap]) -> List<Outcome> {
  rides = taps
    .sorted_by(tap => tap.time)
    .chunks_by(tap => (tap.boarding, if tap.boarding is :on_run(_) { -1 } else { tap.line }))
    .map(ride => copy ride)
  exits = List.filled_by(rides.size, i => {
    if i + 1 < rides.size {
      model_exit(city, rides[i][rides[i].size - 1], rides[i + 1][0])
    } else {
      none
    }
  })

  var outcomes = List<Outcome>(), journey = 0, starts = List<StopId>()
  for i, ride in rides {
    var then = "unknown"
    if exits[i] is some(exit) and ride[0].boarding is :on_run(boarded) {
      starts.push(stop_of(city, boarded))
      then = model_link(city, starts, exit, rides[i + 1][0], exits[i + 1])
    }

    outcomes.push((journey, ride, exits[i], then))
    if not then.starts_with("transfer") {
      journey += 1
      starts.clear()
    }
  }

  outcomes
}

fn outcome(journey: Int, leg: Leg) -> Outcome {
  then = match leg.then {
    :transfer(connection) => "transfer {connection.walk + connection.wait} {connection.passed}"
    :errand(connection, sign) => "{sign} {connection.walk + connection.wait} {connection.passed}"
    :stay => "stay"
    :unknown => "unknown"
  }

  (journey, leg.ride.taps, leg.ride.exit.call(), then)
}

test "journeys match the model, in towns that have every kind of link" {
  var rng = random.new(1), kinds = Set<Text>()
  for _ in 0..100 {
    city = random_town(edit rng)
    for _ in 0..50 {
      taps = random_taps(edit rng, city)
      var outcomes = List<Outcome>()
      for number, journey in journeys_of(city, Limits {}, taps) {
        for leg in journey.legs { outcomes.push(outcome(number, leg)) }
      }

      expect outcomes == model(city, taps)
      for (_, _, _, then) in outcomes { kinds.add(then.cut(' ').0) }
    }
  }

  expect kinds == Set.of(["transfer", "turned_back", "let_pass", "same_route", "stay", "unknown"])
}
