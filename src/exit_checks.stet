// Two separate checks on the rule in exit_rule.stet: that an exit is possible, and that tapping
// again doesn't lose one. They put "later" and "in time" in their own words, so that a slip in the
// rule doesn't change them too.
import ./exits { Goal, follows_rule, is_plausible }
import ./limits { Limits }
import ./network { Call, Network }
import ./taps { Tap, follow_on_one_run }

// Whether a ride with these first and last taps could have ended at `exit` at all, wherever the
// rider was bound. Nobody gets off before they got on, rides for longer than the limit, or gets off
// too late for their next tap.
pub spec fn is_possible(
  city: Network,
  limits: Limits,
  first: Tap,
  last: Tap,
  next_tap: Tap?,
  exit: Call,
) -> Bool {
  // A last tap at the exit itself may have been made on the way off.
  aboard = if last.boarding == :on_run(exit) { first } else { last }
  comes_after(city, aboard, exit)
    and (if are_in_order(city, first, last) { comes_after(city, first, exit) })
    and city.arrival(exit).time <= aboard.time + limits.max_ride
    and if next_tap is some(next) { is_in_time(city, limits, exit, next) }
}

// Whether a ride's last tap is no earlier than its first, in time or along its run.
pub spec fn are_in_order(city: Network, first: Tap, last: Tap) -> Bool {
  first == last or (first.time <= last.time and follow_on_one_run(city, first, last))
}

// Whether `exit` is a recorded arrival of the tap's run, after both the tap and its stop. The times
// have to show that too, since a position depends on the file's order where they're equal.
spec fn comes_after(city: Network, tap: Tap, exit: Call) -> Bool {
  tap.pickup(city) is some(start)
    and city.has(exit)
    and start.is_before(exit)
    and city.arrival(exit).time > max(tap.time, start.time)
}

// Whether a rider who walks from `exit` is at their next tap's stop by its time, and before that
// bus is known to be anywhere further on.
spec fn is_in_time(city: Network, limits: Limits, exit: Call, next: Tap) -> Bool {
  got_off = city.arrival(exit)
  if got_off.time > next.time { return false }

  stop = next.stop(city) else return true
  ready = got_off.time + limits.walk_time(city.stops.meters_between(got_off.stop, stop))
  ready <= next.time
    and if next.pickup(city) is some(onward) {
      every later in city.runs[onward.run].arrivals[onward.ahead..] { ready <= later.time }
    }
}

// The rule never leaves a ride without an exit, toward any goal, if its first tap alone would give
// it one that its last tap allows.
pub proof fn tapping_again_keeps_exit(
  city: Network,
  limits: Limits,
  first: Tap,
  last: Tap,
  goal: Goal,
  exit: Call,
) {
  require is_plausible(city, limits, first, goal, exit)
  require last_tap_allows(city, limits, first, last, goal.next_tap, exit)
  claim not follows_rule(city, limits, first, last, goal, none)

  // Either the exit is closer to the goal than the last tap's stop, or that stop will do itself.
  prove is_plausible(city, limits, last, goal, exit)
    or (last.boarding is :on_run(seen) and is_plausible(city, limits, first, goal, seen))
}

// Whether a ride's last tap says nothing against `exit`. It was made at a later, recorded arrival,
// which is that exit or comes before it, and from which there's time to walk to another run.
spec fn last_tap_allows(
  city: Network,
  limits: Limits,
  first: Tap,
  last: Tap,
  next_tap: Tap?,
  exit: Call,
) -> Bool {
  :on_run(seen) = last.boarding else return false
  comes_after(city, first, seen)
    and first.time <= last.time
    and (exit == seen or city.arrival(exit).time > max(last.time, city.arrival(seen).time))
    and if next_tap is some(next) {
      is_in_time(city, limits, seen, next) and next.pickup(city)?.run != seen.run
    }
}
