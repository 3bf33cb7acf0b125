// Estimates where a rider got off from where they boarded next, or from where they live.
import ./limits { Limits }
import ./network { Arrival, Call, Network }
import ./stops { StopId }
import ./taps { Pickup, Tap }

// Riders mind a minute on foot about twice as much as a minute on the bus.
const walking_weight = 2

pub type Exit = at(Call) | unknown(Reason)

pub table Reason | meaning: Str {
  no_run         | "the tap matches no recorded run"
  last_tap       | "the card has no later tap"
  next_unplaced  | "the next tap matches no stop"
  too_far        | "no later stop leads to the next boarding"
  too_late       | "there was no time to walk to the next boarding"
  too_long       | "the ride would have been too long"
}

pub fn Exit.call(self) -> Call? {
  if self is :at(call) { call } else { none }
}

// Where a rider was bound, which is their next boarding or their home, and their next tap, which
// they had to make in either case.
pub data Goal { stop: StopId, next_tap: Tap? }

// The goal of a rider who was bound for this tap's stop, if that's known.
pub fn Goal.of_boarding(city: Network, next_tap: Tap?) -> Goal? {
  Goal { stop: try next_tap?.stop(city), next_tap }
}

// Whether the rider who made `tap` could have got off at `exit` for their goal.
pub spec fn is_plausible(city: Network, limits: Limits, tap: Tap, goal: Goal, exit: Call) -> Bool {
  leads_to(city, limits, tap, goal, exit) and city.arrival(exit).time - tap.time <= limits.max_ride
}

// All that makes an exit plausible, apart from the ride's length. It's later on the run boarded,
// within a walk of the goal and closer to it, and early enough for the next tap.
spec fn leads_to(city: Network, limits: Limits, tap: Tap, goal: Goal, exit: Call) -> Bool {
  boarded = tap.pickup(city) else return false
  if exit.run != boarded.run or exit.position < boarded.ahead { return false }
  if not city.has(exit) { return false }

  arrival = city.arrival(exit)
  meters = city.stops.meters_between(arrival.stop, goal.stop)
  arrival.time > tap.time
    and arrival.time > boarded.time
    and meters <= limits.max_walk
    and meters < city.stops.meters_between(boarded.stop, goal.stop)
    and if goal.next_tap is some(next) {
      leaves_time(city, limits, exit, next) and not is_back_along_run(city, boarded, next)
    }
}

// Nobody gets off a bus and then catches it at a stop that it had left before they boarded. The
// times usually rule that out. They don't if the rider boarded at an unrecorded arrival, `next` is
// a late tap that names the stop before that, and the exit is in the same place as that stop.
spec fn is_back_along_run(city: Network, boarded: Pickup, next: Tap) -> Bool {
  next.pickup(city) is some(again) and again.run == boarded.run and again.ahead <= boarded.behind
}

// Whether the rider could have walked from `exit` to make `next`.
pub spec fn leaves_time(city: Network, limits: Limits, exit: Call, next: Tap) -> Bool {
  arrival = city.arrival(exit)
  stop = next.stop(city) else return arrival.time <= next.time
  ready = arrival.time + limits.walk_time(city.stops.meters_between(arrival.stop, stop))
  ready <= next.time and not had_gone_on(city, next, ready)
}

// Whether the tap's bus had reached its following stop before this time.
spec fn had_gone_on(city: Network, tap: Tap, time: Moment) -> Bool {
  tap.pickup(city) is some(pickup)
    and city.runs[pickup.run].arrivals.get(pickup.ahead) is some(following)
    and following.time < time
}

// The arrival at `exit`, plus twice the walk from there to the goal.
spec fn felt_time(city: Network, limits: Limits, exit: Call, goal: Goal) -> Moment {
  arrival = city.arrival(exit)
  arrival.time + limits.walk_time(city.stops.meters_between(arrival.stop, goal.stop)) * 2
}

// Whether `exit` is plausible, and no plausible exit is better.
pub spec fn is_best(city: Network, limits: Limits, tap: Tap, goal: Goal, exit: Call) -> Bool {
  is_plausible(city, limits, tap, goal, exit) and every other: Call {
    if is_plausible(city, limits, tap, goal, other) {
      felt_time(city, limits, exit, goal) <= felt_time(city, limits, other, goal)
    }
  }
}

// README.md's rule for a second try, where a ride has no exit after its last tap.
pub spec fn is_tapped_exit(
  city: Network,
  limits: Limits,
  first: Tap,
  last: Tap,
  goal: Goal,
  exit: Call,
) -> Bool {
  last.boarding == :on_run(exit)
    and is_plausible(city, limits, first, goal, exit)
    and if goal.next_tap is some(next) and next.pickup(city) is some(onward) {
      onward.run != exit.run
    }
}

// Whether a ride's first tap alone would give it an exit that its last tap doesn't rule out. That
// tap has to be at a later, recorded arrival, with time to walk from there to another run.
pub spec fn is_owed_exit(city: Network, limits: Limits, first: Tap, last: Tap, goal: Goal) -> Bool {
  start = first.pickup(city) else return false
  :on_run(seen) = last.boarding else return false
  if not city.has(seen) or seen.run != start.run or seen.position < start.ahead { return false }

  reached = city.arrival(seen).time
  first.time <= last.time
    and reached > max(first.time, start.time)
    and (if goal.next_tap is some(next) {
      leaves_time(city, limits, seen, next) and next.pickup(city)?.run != seen.run
    })
    and any exit: Call {
      is_plausible(city, limits, first, goal, exit)
        and (exit == seen or city.arrival(exit).time > max(last.time, reached))
    }
}

// `following` is the same card's next tap.
pub fn infer_exit(city: Network, limits: Limits, tap: Tap, following: Tap?) -> Exit {
  claim match Goal.of_boarding(city, following) {
    some(goal) => result == exit_toward(city, limits, tap, goal)
    none => result is :unknown(reason) and reason is not :too_long
  }

  // Whatever counts as plausible, nobody gets off before they got on, or is on two buses at once.
  claim if result is :at(exit) and following is some(next) {
    tap.time < city.arrival(exit).time <= next.time
  }

  // Nor do they ride for longer than the limit, however long their bus keeps its id.
  claim if result is :at(exit) { city.arrival(exit).time <= tap.time + limits.max_ride }

  // Nor do they get off another bus, or at a call that theirs may have made already. Only the times
  // can show that, since a position depends on the file's order where they're equal.
  claim if result is :at(exit) {
    tap.pickup(city) is some(start)
      and exit.run == start.run
      and exit.position >= start.ahead
      and city.arrival(exit).time > start.time
  }

  // Whenever they tapped, they reach their next bus before it's known to be somewhere further on.
  claim if result is :at(exit) and following is some(next) and next.pickup(city) is some(onward) {
    got_off = city.arrival(exit)
    meters = city.stops.meters_between(got_off.stop, onward.stop)
    every later: Call {
      if city.has(later) and later.run == onward.run and later.position >= onward.ahead {
        got_off.time + limits.walk_time(meters) <= city.arrival(later).time
      }
    }
  }

  if tap.pickup(city) is none { return :unknown(:no_run) }
  if following is none { return :unknown(:last_tap) }

  goal = Goal.of_boarding(city, following) else return :unknown(:next_unplaced)
  exit_toward(city, limits, tap, goal)
}

// The likeliest exit after `tap`.
pub fn exit_toward(city: Network, limits: Limits, tap: Tap, goal: Goal) -> Exit {
  claim match result {
    :at(exit) => is_best(city, limits, tap, goal, exit)
    :unknown(_) => every exit: Call { not is_plausible(city, limits, tap, goal, exit) }
  }

  claim (result == :unknown(:too_long))
    == (result is :unknown(_) and any exit: Call { leads_to(city, limits, tap, goal, exit) })

  boarded = tap.pickup(city) else return :unknown(:no_run)
  var best: (Call, Moment)? = none, reason = Reason.too_far
  arrivals = city.runs[boarded.run].arrivals[..]
  for position in boarded.ahead..arrivals.size {
    invariant if best is none {
      every exit: Call {
        exit.position >= position or not leads_to(city, limits, tap, goal, exit)
      }
    }

    invariant if best is some((exit, earliest)) {
      is_plausible(city, limits, tap, goal, exit)
        and earliest == felt_time(city, limits, exit, goal)
        and every other: Call {
          if other.position < position and is_plausible(city, limits, tap, goal, other) {
            earliest <= felt_time(city, limits, other, goal)
          }
        }
    }

    arrival = arrivals[position]
    if objection(city, limits, tap, boarded, goal, arrival) is some(why) {
      if why is not :too_far { reason = why }

      // The run's later arrivals are past the limit too.
      if why is :too_long { break }
      continue
    }

    // The nearest stop isn't the likeliest if the bus takes a long way round to it.
    walk = limits.walk_time(city.stops.meters_between(arrival.stop, goal.stop))
    felt_arrival = arrival.time + walk * walking_weight
    if best is some((_, earliest)) and earliest <= felt_arrival { continue }
    best = (Call { run: boarded.run, position }, felt_arrival)
  }

  if best is some((exit, _)) { :at(exit) } else { :unknown(reason) }
}

// The arrival of a ride's last tap, if the rider could have made that tap on their way off.
pub fn tapped_exit(city: Network, limits: Limits, first: Tap, last: Tap, goal: Goal) -> Call? {
  claim every exit: Call {
    (result == exit) == is_tapped_exit(city, limits, first, last, goal, exit)
  }

  :on_run(exit) = last.boarding else return none
  boarded = try first.pickup(city)
  if exit.run != boarded.run or exit.position < boarded.ahead { return none }
  if goal.next_tap?.pickup(city)?.run == exit.run { return none }

  if objection(city, limits, first, boarded, goal, city.arrival(exit)) is none {
    exit
  } else {
    none
  }
}

// Why a later arrival of the run that was boarded isn't a plausible exit, if it isn't.
fn objection(
  city: Network,
  limits: Limits,
  tap: Tap,
  boarded: Pickup,
  goal: Goal,
  exit: Arrival,
) -> Reason? {
  if exit.time <= max(tap.time, boarded.time) { return :too_far }

  // Someone who boards at the same stop each morning didn't ride one stop and walk back.
  meters = city.stops.meters_between(exit.stop, goal.stop)
  if meters > limits.max_walk or meters >= city.stops.meters_between(boarded.stop, goal.stop) {
    return :too_far
  }

  if goal.next_tap is some(next) and is_too_late(city, limits, boarded, exit, next) {
    return :too_late
  }

  if exit.time - tap.time > limits.max_ride { :too_long } else { none }
}

fn is_too_late(city: Network, limits: Limits, boarded: Pickup, exit: Arrival, next: Tap) -> Bool {
  // Nobody catches their own bus at a stop that it had left before they boarded. The recorded times
  // needn't show that, if they boarded at an unrecorded arrival.
  if next.pickup(city) is some(again)
      and again.run == boarded.run
      and again.ahead <= boarded.behind {
    return true
  }

  // A tap whose stop is unknown may have been made at the exit itself.
  meters = if next.stop(city) is some(stop) {
    city.stops.meters_between(exit.stop, stop)
  } else {
    0
  }

  exit.time + limits.walk_time(meters) > next.boarded_by(city)
}
