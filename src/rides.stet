// Turns one card's taps into rides, each with its exit.
import ./exit_checks { are_in_order, is_possible }
import ./exits { Exit, infer_exit }
import ./limits { Limits }
import ./network { Call, Network }
import ./pickups { Pickup }
import ./taps { Tap, follow_on_one_run }

// A card is tapped more than once on a ride if it pays for a companion, or by mistake.
pub type RideTaps = List<Tap> where it.size > 0

fn RideTaps.first_tap(self) -> Tap { self[0] }

fn RideTaps.last_tap(self) -> Tap { self[@size - 1] }

pub data Ride { taps: RideTaps, exit: Exit }

pub fn Ride.first_tap(self) -> Tap {
  claim result == @taps.first()

  @taps.first_tap()
}

pub fn Ride.last_tap(self) -> Tap {
  claim result == @taps.last()

  @taps.last_tap()
}

// Whether each tap repeats the one before, so that all are on the last one's run and no further on.
spec fn is_one_ride(city: Network, limits: Limits, taps: RideTaps) -> Bool {
  every i in 1..taps.size {
    is_repeat(city, limits, taps[i - 1], taps[i])
      and follow_on_one_run(city, taps[i - 1], taps.last_tap())
  }
}

spec fn is_by_time(taps: [Tap]) -> Bool {
  every i in 1..taps.size { taps[i - 1].time <= taps[i].time }
}

// The rule for a repeat, from README.md and NOTES.md, which `stayed_aboard` has to follow.
spec fn is_repeat(city: Network, limits: Limits, first: Tap, second: Tap) -> Bool {
  if not follow_on_one_run(city, first, second) { return false }

  start = first.pickup(city) else return false
  again = second.pickup(city) else return false
  inferred = known_exit(city, limits, first, second) else return true
  match inferred {
    :at(exit) => not again.is_after(exit)
      or (second.time - first.time <= limits.max_ride
        and every arrival in again.arrivals_since(city, exit) {
          city.stops.meters_between(arrival.stop, again.stop) <= limits.max_walk
        })
    :unknown(_) => second.time - first.time <= limits.max_ride
      and (start.stop != again.stop or start.is_level_with(again))
  }
}

// To a proof, this is none if `infer_exit` doesn't return, so a spec function can call it.
fn known_exit(city: Network, limits: Limits, tap: Tap, next: Tap) -> Exit? {
  infer_exit(city, limits, tap, tap, next)
}

spec fn can_board_after(city: Network, exit: Exit, next: Tap) -> Bool {
  if exit is :at(off) and next.pickup(city) is some(on) { on.run != off.run or on.is_after(off) }
}

// Whether the rider is said to leave a bus and board it again, though it never went over a walk
// from where they did. Taps that are more than a ride apart may be on two trips.
spec fn outwalks_bus(city: Network, limits: Limits, ride: Ride, next: Tap) -> Bool {
  ride.exit is :at(off)
    and next.pickup(city) is some(on)
    and on.run == off.run
    and next.time - ride.last_tap().time <= limits.max_ride
    and every position, arrival in city.runs[on.run].arrivals {
      if position >= off.position and not on.is_before(Call { run: on.run, position }) {
        city.stops.meters_between(arrival.stop, on.stop) <= limits.max_walk
      }
    }
}

// Whether each tap, or else its bus's arrival, came within a ride's length of the tap before.
spec fn has_no_long_gap(city: Network, limits: Limits, taps: [Tap]) -> Bool {
  every i in 1..taps.size {
    latest = taps[i - 1].time + limits.max_ride
    taps[i].time <= latest or (taps[i].pickup(city) is some(pickup) and pickup.time <= latest)
  }
}

// The taps have to be in order of time.
pub fn rides_of(city: Network, limits: Limits, taps: [Tap]) -> List<Ride> {
  claim result.flat_map(ride => ride.taps) == taps

  // All that's claimed of `exit_of` holds for each ride.
  claim every i, ride in result {
    ride.exit == exit_of(city, limits, ride.taps, result.get(i + 1).map(next => next.first_tap()))
  }

  claim if is_by_time(taps) {
    every ride in result { are_in_order(city, ride.first_tap(), ride.last_tap()) }
  }

  // Taps share a ride exactly when they're repeats.
  claim every ride in result { is_one_ride(city, limits, ride.taps) }
  claim every i in 1..result.size {
    not is_repeat(city, limits, result[i - 1].last_tap(), result[i].first_tap())
  }

  // Whatever counts as a repeat, nobody is said to leave a bus that they're next seen on, unless
  // it's at a later call.
  claim every i in 1..result.size {
    can_board_after(city, result[i - 1].exit, result[i].first_tap())
  }

  // Nor do they get ahead of it on foot, unless it went out of its way.
  claim every i in 1..result.size {
    not outwalks_bus(city, limits, result[i - 1], result[i].first_tap())
  }

  // Nor is anybody said to stay on a bus from one tap to another that's more than a ride away.
  claim every ride in result { has_no_long_gap(city, limits, ride.taps) }

  groups = group_repeats(city, limits, taps)
  var rides = List<Ride>()
  for i, group in groups {
    invariant rides.size == i
    invariant every done, ride in rides {
      ride.exit
        == exit_of(city, limits, ride.taps, groups.get(done + 1).map(next => next.first_tap()))
    }

    invariant every done, ride in rides {
      if groups.get(done + 1) is some(after) {
        can_board_after(city, ride.exit, after.first_tap())
          and not outwalks_bus(city, limits, ride, after.first_tap())
      }
    }

    next_tap = groups.get(i + 1).map(next => next.first_tap())
    rides.push(Ride { taps: group, exit: exit_of(city, limits, group, next_tap) })
  }

  // This shows that the claims' next tap is the one that the loop used.
  prove every i in 0..rides.size {
    rides.get(i + 1).map(next => next.first_tap())
      == groups.get(i + 1).map(next => next.first_tap())
  }

  proof flat_map_same(rides, ride => ride.taps, groups, group => group)
  rides
}

fn exit_of(city: Network, limits: Limits, taps: RideTaps, next_tap: Tap?) -> Exit {
  claim result == infer_exit(city, limits, taps.first_tap(), taps.last_tap(), next_tap)

  // A rider who's next seen on the same bus left it at an earlier call, and didn't just outwalk it.
  claim if next_tap is some(next) and not is_repeat(city, limits, taps.last_tap(), next) {
    can_board_after(city, result, next)
      and not outwalks_bus(city, limits, Ride { taps, exit: result }, next)
  }

  // Whichever try finds it, nobody gets off before they got on, or too late for their next bus.
  claim if result is :at(exit) {
    is_possible(city, limits, taps.first_tap(), taps.last_tap(), next_tap, exit)
  }

  infer_exit(city, limits, taps.first_tap(), taps.last_tap(), next_tap)
}

fn group_repeats(city: Network, limits: Limits, taps: [Tap]) -> List<RideTaps> {
  claim result.flat_map(group => group) == taps
  claim every group in result { is_one_ride(city, limits, group) }
  claim every group in result { has_no_long_gap(city, limits, group) }
  claim if is_by_time(taps) {
    every group in result { group.first_tap().time <= group.last_tap().time }
  }

  claim every i in 1..result.size {
    not is_repeat(city, limits, result[i - 1].last_tap(), result[i].first_tap())
  }

  var groups = List<RideTaps>()
  for i, tap in taps {
    invariant groups.flat_map(group => group) == taps[..i]
    invariant if groups.last() is some(group) { i > 0 and group.last_tap() == taps[i - 1] }

    if edit groups.last() is some(group) and stayed_aboard(city, limits, group.last_tap(), tap) {
      group.push(tap)
    } else {
      groups.push([tap])
    }
  }

  groups
}

// A companion's fare may be paid a few stops on. But a run that loops can come back to a rider who
// has left it, at the stop where they boarded or near one where they could have got off. And
// a tap that's more than a ride's length later may be on another trip with the same id.
fn stayed_aboard(city: Network, limits: Limits, tap: Tap, next: Tap) -> Bool {
  claim result == is_repeat(city, limits, tap, next)

  start = tap.pickup(city) else return false
  again = next.pickup(city) else return false
  if again.run != start.run or again.is_earlier_than(start) { return false }

  is_soon = next.time - tap.time <= limits.max_ride
  match infer_exit(city, limits, tap, tap, next) {
    :at(exit) => not again.is_after(exit) or (is_soon and not loops(city, limits, exit, again))
    :unknown(_) => is_soon and (again.is_level_with(start) or again.stop != start.stop)
  }
}

// A bus that stayed within a walk of where it was going may just have been slow.
fn loops(city: Network, limits: Limits, from: Call, to: Pickup) -> Bool {
  to.arrivals_since(city, from).any(arrival => {
    city.stops.meters_between(arrival.stop, to.stop) > limits.max_walk
  })
}
