// Turns one card's taps into rides, each with its exit.
import ./exits { Exit, infer_exit, is_plausible }
import ./limits { Limits }
import ./network { Call, Network }
import ./taps { Tap }

// A card is tapped more than once on a ride if it pays for a companion, or by mistake.
pub type RideTaps = List<Tap> where it.size > 0

pub data Ride { taps: RideTaps, exit: Exit }

pub fn Ride.first_tap(self) -> Tap { @taps[0] }

// A ride has a plausible exit if there is one, and otherwise none.
spec fn is_sound(city: Network, limits: Limits, ride: Ride, following: Tap?) -> Bool {
  tap = ride.taps[ride.taps.size - 1]
  next = following else return ride.exit is :unknown(_)
  match ride.exit {
    :at(exit) => is_plausible(city, limits, tap, next, exit)
    :unknown(_) => every exit: Call { not is_plausible(city, limits, tap, next, exit) }
  }
}

// Whether this is a single tap, or several at one call of one run.
spec fn is_one_boarding(taps: [Tap]) -> Bool {
  every i in 1..taps.size { is_repeat(taps[0], taps[i]) }
}

spec fn is_repeat(first: Tap, second: Tap) -> Bool {
  first.boarding is :on_run(_) and second.boarding == first.boarding
}

// The taps have to be in order of time.
pub fn rides_of(city: Network, limits: Limits, taps: [Tap]) -> List<Ride> {
  claim result.flat_map(ride => ride.taps) == taps
  claim every i, ride in result {
    is_sound(city, limits, ride, result.get(i + 1).map(next => next.taps[0]))
  }

  // All that's claimed of `infer_exit` holds for each ride.
  claim every i, ride in result {
    ride.exit == infer_exit(
      city,
      limits,
      ride.taps[ride.taps.size - 1],
      result.get(i + 1).map(next => next.taps[0]),
    )
  }

  // Taps share a ride exactly when they're repeats.
  claim every ride in result { is_one_boarding(ride.taps) }
  claim every i in 1..result.size { not is_repeat(result[i - 1].taps[0], result[i].taps[0]) }

  // Whatever counts as a repeat, nobody is said to leave a bus that they're next seen on, unless
  // it's at a later call.
  claim every i in 1..result.size {
    if result[i - 1].exit is :at(exit) and result[i].taps[0].boarding is :on_run(again) {
      again.run != exit.run or again.position > exit.position
    }
  }

  boardings = group_repeats(taps)
  var rides = List<Ride>()
  for i, group in boardings {
    invariant rides.size == i
    invariant every done in 0..i { rides[done].taps == boardings[done] }
    invariant every done, ride in rides {
      ride.exit == infer_exit(
        city,
        limits,
        ride.taps[ride.taps.size - 1],
        boardings.get(done + 1).map(following => following[0]),
      )
    }

    invariant every done in 0..i {
      is_sound(city, limits, rides[done], boardings.get(done + 1).map(following => following[0]))
    }

    next = boardings.get(i + 1).map(following => following[0])
    rides.push(Ride { taps: group, exit: infer_exit(city, limits, group[group.size - 1], next) })
  }

  // This shows that the claims' next tap is the one that the loop used.
  prove every i in 0..rides.size {
    rides.get(i + 1).map(next => next.taps[0])
      == boardings.get(i + 1).map(following => following[0])
  }

  proof flat_map_same(rides, ride => ride.taps, boardings, group => group)
  rides
}

fn group_repeats(taps: [Tap]) -> List<RideTaps> {
  claim result.flat_map(group => group) == taps
  claim every group in result { is_one_boarding(group) }
  claim every i in 1..result.size { not is_repeat(result[i - 1][0], result[i][0]) }

  var groups = List<RideTaps>()
  for i, tap in taps {
    invariant groups.flat_map(group => group) == taps[..i]

    if tap.boarding is :on_run(_)
        and edit groups.last() is some(group)
        and group[0].boarding == tap.boarding {
      group.push(tap)
    } else {
      groups.push([tap])
    }
  }

  groups
}
