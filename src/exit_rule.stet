// README.md's rule for an exit, as `follows_rule` and its parts. Only claims use them.
part of exits

// The whole rule, for a ride with these first and last taps. The first try is the best plausible
// exit after the last tap. If there's none, the second try is that tap's own arrival.
pub spec fn follows_rule(
  city: Network,
  limits: Limits,
  first: Tap,
  last: Tap,
  goal: Goal,
  exit: Call?,
) -> Bool {
  has_none_after = every call: Call { not is_plausible(city, limits, last, goal, call) }
  match exit {
    some(call) => is_best(city, limits, last, goal, call)
      or (has_none_after and is_tapped_exit(city, limits, first, last, goal, call))
    none => has_none_after
      and every call: Call { not is_tapped_exit(city, limits, first, last, goal, call) }
  }
}

// Whether `exit` is plausible, and no plausible exit is better.
spec fn is_best(city: Network, limits: Limits, tap: Tap, goal: Goal, exit: Call) -> Bool {
  is_plausible(city, limits, tap, goal, exit) and every other: Call {
    if is_plausible(city, limits, tap, goal, other) {
      felt_time(city, limits, exit, goal) <= felt_time(city, limits, other, goal)
    }
  }
}

// The arrival at `exit`, plus twice the walk from there to the goal.
spec fn felt_time(city: Network, limits: Limits, exit: Call, goal: Goal) -> Moment {
  arrival = city.arrival(exit)
  arrival.time + limits.walk_time(city.stops.meters_between(arrival.stop, goal.stop)) * 2
}

// Whether the ride's last tap could have been made on the way off, at `exit`.
spec fn is_tapped_exit(
  city: Network,
  limits: Limits,
  first: Tap,
  last: Tap,
  goal: Goal,
  exit: Call,
) -> Bool {
  last.boarding == :on_run(exit)
    and is_plausible(city, limits, first, goal, exit)
    and if goal.next_tap is some(next) and next.pickup(city) is some(onward) {
      onward.run != exit.run
    }
}

// Whether the rider who made `tap` could have got off at `exit` for their goal.
pub spec fn is_plausible(city: Network, limits: Limits, tap: Tap, goal: Goal, exit: Call) -> Bool {
  leads_to(city, limits, tap, goal, exit) and city.arrival(exit).time - tap.time <= limits.max_ride
}

// All that makes an exit plausible, apart from the ride's length. It's later on the run boarded,
// within a walk of the goal and closer to it, and early enough for the next tap.
spec fn leads_to(city: Network, limits: Limits, tap: Tap, goal: Goal, exit: Call) -> Bool {
  pickup = tap.pickup(city) else return false
  if not pickup.is_before(exit) or not city.has(exit) { return false }

  arrival = city.arrival(exit)
  meters = city.stops.meters_between(arrival.stop, goal.stop)
  arrival.time > tap.time
    and arrival.time > pickup.time
    and meters <= limits.max_walk
    and meters < city.stops.meters_between(pickup.stop, goal.stop)
    and if goal.next_tap is some(next) {
      leaves_time(city, limits, exit, next) and not is_back_along_run(city, pickup, next)
    }
}

// Nobody gets off a bus and then catches it at a stop that it had left before they boarded. The
// times usually rule that out. They don't if the rider boarded at an unrecorded arrival, `next` is
// a late tap that names the stop before that, and the exit is in the same place as that stop.
spec fn is_back_along_run(city: Network, pickup: Pickup, next: Tap) -> Bool {
  next.pickup(city) is some(again) and again.is_earlier_than(pickup)
}

// Whether the rider could have walked from `exit` to make `next`.
spec fn leaves_time(city: Network, limits: Limits, exit: Call, next: Tap) -> Bool {
  arrival = city.arrival(exit)
  stop = next.stop(city) else return arrival.time <= next.time
  ready = arrival.time + limits.walk_time(city.stops.meters_between(arrival.stop, stop))
  ready <= next.time and not had_gone_on(city, next, ready)
}

// Whether the tap's bus had reached its following stop before this time.
spec fn had_gone_on(city: Network, tap: Tap, time: Moment) -> Bool {
  tap.pickup(city) is some(pickup)
    and city.runs[pickup.run].arrivals.get(pickup.ahead) is some(following)
    and following.time < time
}
