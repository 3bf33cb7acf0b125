// Estimates where a rider got off from where they boarded next, or from where they live.
//
// This file has the code. exit_rule.stet has the rule that it's proved to follow, and
// exit_checks.stet has separate checks, which would catch a mistake in that rule.
part exit_rule

import ./exit_checks { is_possible }
import ./limits { Limits }
import ./network { Arrival, Call, Network }
import ./pickups { Pickup }
import ./stops { StopId }
import ./taps { Tap }

// Riders mind a minute on foot about twice as much as a minute on the bus.
const walking_weight = 2

pub type Exit = at(Call) | unknown(Reason)

pub table Reason | meaning: Str {
  no_run         | "the tap matches no recorded run"
  last_tap       | "the card has no later tap"
  next_unplaced  | "the next tap matches no stop"
  too_far        | "no later stop leads to the next boarding"
  too_late       | "there was no time to walk to the next boarding"
  too_long       | "the ride would have been too long"
}

pub fn Exit.call(self) -> Call? {
  if self is :at(call) { call } else { none }
}

// Where a rider was bound, which is their next boarding or their home, and their next tap, which
// they had to make in either case.
pub data Goal { stop: StopId, next_tap: Tap? }

// The exit of a ride with these first and last taps, going by where the card was tapped next.
pub fn infer_exit(city: Network, limits: Limits, first: Tap, last: Tap, next_tap: Tap?) -> Exit {
  claim match next_tap?.stop(city) {
    some(stop) => result == exit_toward(city, limits, first, last, Goal { stop, next_tap })
    none => result is :unknown(:no_run | :last_tap | :next_unplaced)
  }

  if next_tap?.stop(city) is some(stop) {
    exit_toward(city, limits, first, last, Goal { stop, next_tap })
  } else if last.pickup(city) is none {
    :unknown(:no_run)
  } else if next_tap is none {
    :unknown(:last_tap)
  } else {
    :unknown(:next_unplaced)
  }
}

// Every exit is picked here, whether the goal is the next boarding or home.
pub fn exit_toward(city: Network, limits: Limits, first: Tap, last: Tap, goal: Goal) -> Exit {
  claim follows_rule(city, limits, first, last, goal, result.call())

  // The limit on a ride's length is blamed exactly when it's all that stopped the first try.
  claim (result == :unknown(:too_long))
    == (result is :unknown(_) and any exit: Call { leads_to(city, limits, last, goal, exit) })

  // Whatever the rule says, the rider could have got off there.
  claim if result is :at(exit) { is_possible(city, limits, first, last, goal.next_tap, exit) }

  first_try = best_exit(city, limits, last, goal)
  if first_try is :unknown(_) and tapped_exit(city, limits, first, last, goal) is some(exit) {
    :at(exit)
  } else {
    first_try
  }
}

// The first try, which is the likeliest exit after `tap`.
fn best_exit(city: Network, limits: Limits, tap: Tap, goal: Goal) -> Exit {
  claim match result {
    :at(exit) => is_best(city, limits, tap, goal, exit)
    :unknown(_) => every exit: Call { not is_plausible(city, limits, tap, goal, exit) }
  }

  claim (result == :unknown(:too_long))
    == (result is :unknown(_) and any exit: Call { leads_to(city, limits, tap, goal, exit) })

  pickup = tap.pickup(city) else return :unknown(:no_run)
  var best: (Call, Moment)? = none, reason = Reason.too_far
  arrivals = city.runs[pickup.run].arrivals[..]
  for position in pickup.ahead..arrivals.size {
    invariant if best is none {
      every exit: Call {
        exit.position >= position or not leads_to(city, limits, tap, goal, exit)
      }
    }

    invariant if best is some((exit, earliest)) {
      is_plausible(city, limits, tap, goal, exit)
        and earliest == felt_time(city, limits, exit, goal)
        and every other: Call {
          if other.position < position and is_plausible(city, limits, tap, goal, other) {
            earliest <= felt_time(city, limits, other, goal)
          }
        }
    }

    arrival = arrivals[position]
    if objection(city, limits, tap, pickup, goal, arrival) is some(why) {
      if why is not :too_far { reason = why }

      // The run's later arrivals are past the limit too.
      if why is :too_long { break }
      continue
    }

    // The nearest stop isn't the likeliest if the bus takes a long way round to it.
    walk = limits.walk_time(city.stops.meters_between(arrival.stop, goal.stop))
    felt_arrival = arrival.time + walk * walking_weight
    if best is some((_, earliest)) and earliest <= felt_arrival { continue }
    best = (Call { run: pickup.run, position }, felt_arrival)
  }

  if best is some((exit, _)) { :at(exit) } else { :unknown(reason) }
}

// The second try, which is the last tap's arrival, if the rider could have tapped on their way off.
fn tapped_exit(city: Network, limits: Limits, first: Tap, last: Tap, goal: Goal) -> Call? {
  claim every exit: Call {
    (result == exit) == is_tapped_exit(city, limits, first, last, goal, exit)
  }

  :on_run(exit) = last.boarding else return none
  pickup = try first.pickup(city)
  if not pickup.is_before(exit) { return none }
  if goal.next_tap?.pickup(city)?.run == exit.run { return none }

  if objection(city, limits, first, pickup, goal, city.arrival(exit)) is none { exit } else { none }
}

// Why a later arrival of the run that was boarded isn't a plausible exit, if it isn't.
fn objection(
  city: Network,
  limits: Limits,
  tap: Tap,
  pickup: Pickup,
  goal: Goal,
  exit: Arrival,
) -> Reason? {
  if exit.time <= max(tap.time, pickup.time) { return :too_far }

  // Someone who boards at the same stop each morning didn't ride one stop and walk back.
  meters = city.stops.meters_between(exit.stop, goal.stop)
  if meters > limits.max_walk or meters >= city.stops.meters_between(pickup.stop, goal.stop) {
    return :too_far
  }

  if goal.next_tap is some(next) and is_too_late(city, limits, pickup, exit, next) {
    return :too_late
  }

  if exit.time - tap.time > limits.max_ride { :too_long } else { none }
}

fn is_too_late(city: Network, limits: Limits, pickup: Pickup, exit: Arrival, next: Tap) -> Bool {
  // Nobody catches their own bus at a stop that it had left before they boarded. The recorded times
  // needn't show that, if they boarded at an unrecorded arrival.
  if next.pickup(city) is some(again) and again.is_earlier_than(pickup) { return true }

  // A tap whose stop is unknown may have been made at the exit itself.
  meters = if next.stop(city) is some(stop) {
    city.stops.meters_between(exit.stop, stop)
  } else {
    0
  }

  exit.time + limits.walk_time(meters) > next.boarded_by(city)
}
