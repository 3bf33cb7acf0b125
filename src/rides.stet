// Turns one card's taps into rides, each with its exit.
import ./exits { Exit, infer_exit, is_plausible }
import ./limits { Limits }
import ./network { Network }
import ./taps { Tap }

// A card is tapped more than once on a ride if it pays for a companion, or by mistake.
pub type RideTaps = List<Tap> where it.size > 0

pub data Ride { taps: RideTaps, exit: Exit }

pub fn Ride.first_tap(self) -> Tap { @taps[0] }

// The taps have to be in order of time.
pub fn rides_of(city: Network, limits: Limits, taps: [Tap]) -> List<Ride> {
  claim result.flat_map(ride => ride.taps) == taps
  claim every i, ride in result {
    if ride.exit is :at(exit) {
      i + 1 < result.size
        and is_plausible(city, limits, ride.taps[ride.taps.size - 1], result[i + 1].taps[0], exit)
    }
  }

  boardings = group_repeats(taps)
  var rides = List<Ride>()
  for i, group in boardings {
    invariant rides.size == i
    invariant every done in 0..i { rides[done].taps == boardings[done] }
    invariant every done in 0..i {
      if rides[done].exit is :at(exit) {
        done + 1 < boardings.size
          and is_plausible(
            city,
            limits,
            boardings[done][boardings[done].size - 1],
            boardings[done + 1][0],
            exit,
          )
      }
    }

    next = boardings.get(i + 1).map(following => following[0])
    rides.push(Ride { taps: group, exit: infer_exit(city, limits, group[group.size - 1], next) })
  }

  rides
}

fn group_repeats(taps: [Tap]) -> List<RideTaps> {
  claim result.flat_map(group => group) == taps

  var groups = List<RideTaps>()
  for i, tap in taps {
    invariant groups.flat_map(group => group) == taps[..i]

    if tap.boarding is :on_run(_)
        and edit groups.last() is some(group)
        and group[0].boarding == tap.boarding {
      group.push(tap)
    } else {
      groups.push([tap])
    }
  }

  groups
}
