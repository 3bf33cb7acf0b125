// Estimates where a rider got off from where they boarded next, or from where they live.
import ./limits { Limits }
import ./network { Arrival, Call, Network }
import ./stops { StopId }
import ./taps { Pickup, Tap }

// Riders mind a minute on foot about twice as much as a minute on the bus.
const walking_weight = 2

pub type Exit = at(Call) | unknown(Reason)

pub table Reason | meaning: Str {
  no_run         | "the tap matches no recorded run"
  last_tap       | "the card has no later tap"
  next_unplaced  | "the next tap matches no stop"
  too_far        | "no later stop leads to the next boarding"
  too_late       | "there was no time to walk to the next boarding"
  too_long       | "the ride would have been too long"
}

pub fn Exit.call(self) -> Call? {
  if self is :at(call) { call } else { none }
}

// Whether the rider who made `tap` could have got off at `exit`, and gone on to make `next`.
pub spec fn is_plausible(city: Network, limits: Limits, tap: Tap, next: Tap, exit: Call) -> Bool {
  next.stop(city) is some(target) and is_plausible_for(city, limits, tap, target, next, exit)
}

// The same for a rider who was bound for `target`, which needn't be where they tapped next.
pub spec fn is_plausible_for(
  city: Network,
  limits: Limits,
  tap: Tap,
  target: StopId,
  following: Tap?,
  exit: Call,
) -> Bool {
  leads_to(city, limits, tap, target, following, exit)
    and city.arrival(exit).time - tap.time <= limits.max_ride
}

// Whether `exit` would be plausible if a ride could be of any length.
spec fn leads_to_next(city: Network, limits: Limits, tap: Tap, next: Tap, exit: Call) -> Bool {
  next.stop(city) is some(target) and leads_to(city, limits, tap, target, next, exit)
}

spec fn leads_to(
  city: Network,
  limits: Limits,
  tap: Tap,
  target: StopId,
  following: Tap?,
  exit: Call,
) -> Bool {
  boarded = tap.pickup(city) else return false
  if exit.run != boarded.run or exit.position < boarded.ahead { return false }
  if not city.has(exit) { return false }

  arrival = city.arrival(exit)
  meters = city.stops.meters_between(arrival.stop, target)
  arrival.time > tap.time
    and arrival.time > boarded.time
    and meters <= limits.max_walk
    and meters < city.stops.meters_between(boarded.stop, target)
    and if following is some(next) {
      leaves_time(city, limits, exit, next)
        and if next.pickup(city) is some(again) {
          again.run != exit.run or again.ahead > boarded.behind
        }
    }
}

// Whether the rider could have walked from `exit` to make `next`.
pub spec fn leaves_time(city: Network, limits: Limits, exit: Call, next: Tap) -> Bool {
  arrival = city.arrival(exit)
  stop = next.stop(city) else return arrival.time <= next.time
  ready = arrival.time + limits.walk_time(city.stops.meters_between(arrival.stop, stop))
  ready <= next.time and not had_gone_on(city, next, ready)
}

// Whether the tap's bus had reached its following stop before this time.
spec fn had_gone_on(city: Network, tap: Tap, time: Moment) -> Bool {
  tap.pickup(city) is some(pickup)
    and city.runs[pickup.run].arrivals.get(pickup.ahead) is some(following)
    and following.time < time
}

// The arrival at `exit`, plus twice the walk from there to the next boarding.
spec fn felt_time(city: Network, limits: Limits, exit: Call, target: StopId) -> Moment {
  arrival = city.arrival(exit)
  arrival.time + limits.walk_time(city.stops.meters_between(arrival.stop, target)) * 2
}

// Whether `exit` is plausible, and no plausible exit is better.
pub spec fn is_best(
  city: Network,
  limits: Limits,
  tap: Tap,
  target: StopId,
  following: Tap?,
  exit: Call,
) -> Bool {
  is_plausible_for(city, limits, tap, target, following, exit) and every other: Call {
    if is_plausible_for(city, limits, tap, target, following, other) {
      felt_time(city, limits, exit, target) <= felt_time(city, limits, other, target)
    }
  }
}

// README.md's rule for a second try, where a ride has no exit after its last tap.
pub spec fn is_tapped_exit(
  city: Network,
  limits: Limits,
  first: Tap,
  last: Tap,
  target: StopId,
  following: Tap?,
  exit: Call,
) -> Bool {
  last.boarding == :on_run(exit)
    and is_plausible_for(city, limits, first, target, following, exit)
    and if following is some(next) and next.pickup(city) is some(onward) { onward.run != exit.run }
}

// Whether a ride's first tap alone would give it an exit that its last tap doesn't rule out. That
// tap has to be at a later, recorded arrival, with time to walk from there to another run.
pub spec fn is_owed_exit(
  city: Network,
  limits: Limits,
  first: Tap,
  last: Tap,
  target: StopId,
  following: Tap?,
) -> Bool {
  start = first.pickup(city) else return false
  :on_run(seen) = last.boarding else return false
  if not city.has(seen) or seen.run != start.run or seen.position < start.ahead { return false }

  reached = city.arrival(seen).time
  first.time <= last.time
    and reached > max(first.time, start.time)
    and (if following is some(next) {
      leaves_time(city, limits, seen, next) and next.pickup(city)?.run != seen.run
    })
    and any exit: Call {
      is_plausible_for(city, limits, first, target, following, exit)
        and (exit == seen or city.arrival(exit).time > max(last.time, reached))
    }
}

// `following` is the same card's next tap.
pub fn infer_exit(city: Network, limits: Limits, tap: Tap, following: Tap?) -> Exit {
  claim if result is :at(exit) {
    following is some(next) and is_plausible(city, limits, tap, next, exit)
  }

  claim if result is :unknown(_) and following is some(next) {
    every exit: Call { not is_plausible(city, limits, tap, next, exit) }
  }

  // The limit on a ride's length is blamed exactly when it's all that ruled an exit out.
  claim (result == :unknown(:too_long))
    == (result is :unknown(_)
      and following is some(next)
      and any exit: Call { leads_to_next(city, limits, tap, next, exit) })

  // No plausible exit is better than the one that's picked.
  claim if result is :at(exit) and following is some(next) and next.stop(city) is some(target) {
    every other: Call {
      if is_plausible(city, limits, tap, next, other) {
        felt_time(city, limits, exit, target) <= felt_time(city, limits, other, target)
      }
    }
  }

  // Whatever counts as plausible, nobody gets off before they got on, or is on two buses at once.
  claim if result is :at(exit) and following is some(next) {
    tap.time < city.arrival(exit).time <= next.time
  }

  // Nor do they ride for longer than the limit, however long their bus keeps its id.
  claim if result is :at(exit) { city.arrival(exit).time <= tap.time + limits.max_ride }

  // Nor do they get off another bus, or at a call that theirs may have made already. Only the times
  // can show that, since a position depends on the file's order where they're equal.
  claim if result is :at(exit) {
    tap.pickup(city) is some(start)
      and exit.run == start.run
      and exit.position >= start.ahead
      and city.arrival(exit).time > start.time
  }

  // Whenever they tapped, they reach their next bus before it's known to be somewhere further on.
  claim if result is :at(exit) and following is some(next) and next.pickup(city) is some(onward) {
    got_off = city.arrival(exit)
    meters = city.stops.meters_between(got_off.stop, onward.stop)
    every later: Call {
      if city.has(later) and later.run == onward.run and later.position >= onward.ahead {
        got_off.time + limits.walk_time(meters) <= city.arrival(later).time
      }
    }
  }

  if tap.pickup(city) is none { return :unknown(:no_run) }

  next = following else return :unknown(:last_tap)
  target = next.stop(city) else return :unknown(:next_unplaced)
  exit_toward(city, limits, tap, target, following)
}

// The likeliest exit for a rider who was bound for `target`, and was next seen at `following`.
pub fn exit_toward(
  city: Network,
  limits: Limits,
  tap: Tap,
  target: StopId,
  following: Tap?,
) -> Exit {
  claim match result {
    :at(exit) => is_best(city, limits, tap, target, following, exit)
    :unknown(_) => every exit: Call {
      not is_plausible_for(city, limits, tap, target, following, exit)
    }
  }

  claim (result == :unknown(:too_long))
    == (result is :unknown(_)
      and any exit: Call { leads_to(city, limits, tap, target, following, exit) })

  boarded = tap.pickup(city) else return :unknown(:no_run)
  var best: (Call, Moment)? = none, reason = Reason.too_far
  arrivals = city.runs[boarded.run].arrivals[..]
  for position in boarded.ahead..arrivals.size {
    invariant if best is none {
      every exit: Call {
        exit.position >= position or not leads_to(city, limits, tap, target, following, exit)
      }
    }

    invariant if best is some((exit, earliest)) {
      is_plausible_for(city, limits, tap, target, following, exit)
        and earliest == felt_time(city, limits, exit, target)
        and every other: Call {
          if other.position < position
              and is_plausible_for(city, limits, tap, target, following, other) {
            earliest <= felt_time(city, limits, other, target)
          }
        }
    }

    arrival = arrivals[position]
    if objection(city, limits, tap, boarded, target, following, arrival) is some(why) {
      if why is not :too_far { reason = why }

      // The run's later arrivals are past the limit too.
      if why is :too_long { break }
      continue
    }

    // The nearest stop isn't the likeliest if the bus takes a long way round to it.
    walk = limits.walk_time(city.stops.meters_between(arrival.stop, target))
    felt_arrival = arrival.time + walk * walking_weight
    if best is some((_, earliest)) and earliest <= felt_arrival { continue }
    best = (Call { run: boarded.run, position }, felt_arrival)
  }

  if best is some((exit, _)) { :at(exit) } else { :unknown(reason) }
}

// The arrival of a ride's last tap, if the rider could have made that tap on their way off.
pub fn tapped_exit(
  city: Network,
  limits: Limits,
  first: Tap,
  last: Tap,
  target: StopId,
  following: Tap?,
) -> Call? {
  claim every exit: Call {
    (result == exit) == is_tapped_exit(city, limits, first, last, target, following, exit)
  }

  :on_run(exit) = last.boarding else return none
  boarded = try first.pickup(city)
  if exit.run != boarded.run or exit.position < boarded.ahead { return none }
  if following?.pickup(city)?.run == exit.run { return none }

  if objection(city, limits, first, boarded, target, following, city.arrival(exit)) is none {
    exit
  } else {
    none
  }
}

// Why a later arrival of the run that was boarded isn't a plausible exit, if it isn't.
fn objection(
  city: Network,
  limits: Limits,
  tap: Tap,
  boarded: Pickup,
  target: StopId,
  following: Tap?,
  exit: Arrival,
) -> Reason? {
  if exit.time <= max(tap.time, boarded.time) { return :too_far }

  // Someone who boards at the same stop each morning didn't ride one stop and walk back.
  meters = city.stops.meters_between(exit.stop, target)
  if meters > limits.max_walk or meters >= city.stops.meters_between(boarded.stop, target) {
    return :too_far
  }

  if following is some(next) and is_too_late(city, limits, boarded, exit, next) { return :too_late }
  if exit.time - tap.time > limits.max_ride { :too_long } else { none }
}

fn is_too_late(city: Network, limits: Limits, boarded: Pickup, exit: Arrival, next: Tap) -> Bool {
  // Nobody catches their own bus at a stop that it had left before they boarded. The recorded times
  // needn't show that, if they boarded at an unrecorded arrival.
  if next.pickup(city) is some(again)
      and again.run == boarded.run
      and again.ahead <= boarded.behind {
    return true
  }

  // A tap whose stop is unknown may have been made at the exit itself.
  meters = if next.stop(city) is some(stop) {
    city.stops.meters_between(exit.stop, stop)
  } else {
    0
  }

  exit.time + limits.walk_time(meters) > next.boarded_by(city)
}
