// Assumes that a rider ends each service day at the stop where they began it.
import ./exits {
  Goal, exit_toward, is_best, is_owed_exit, is_plausible, is_tapped_exit, tapped_exit,
}
import ./limits { Limits }
import ./network { Call, Network }
import ./period { Calendar }
import ./rides { Ride, RideTaps, are_in_order, is_possible }

// The positions of a service day's first and last rides.
data Ends { first: Size, last: Size }

spec fn Ends.are_of(self, days: [Int], day: Int) -> Bool {
  days.get(@first) == day
    and days.get(@last) == day
    and every i, each in days { each != day or @first <= i <= @last }
}

// README.md's rule for what's assumed of ride `i`. `days` has each ride's service day.
spec fn is_assumed(
  city: Network,
  limits: Limits,
  rides: [Ride],
  days: [Int],
  i: Int,
  assumed: Call?,
) -> Bool {
  ride = rides[i]
  if ride.exit is :at(_) or any later in i + 1..days.size { days[later] == days[i] } {
    return assumed is none
  }

  first = days.find(days[i]) else return false
  home = rides[first].taps[0].stop(city) else return assumed is none
  goal = Goal { stop: home, next_tap: rides.get(i + 1).map(next => next.taps[0]) }
  leads_home(city, limits, ride.taps, goal, assumed)
}

// Whether this is the best exit for home after the last tap, or else one at that tap, or else none.
spec fn leads_home(
  city: Network,
  limits: Limits,
  taps: RideTaps,
  goal: Goal,
  assumed: Call?,
) -> Bool {
  (first, last) = (taps[0], taps[taps.size - 1])
  has_none_after = every exit: Call { not is_plausible(city, limits, last, goal, exit) }

  match assumed {
    some(exit) => is_best(city, limits, last, goal, exit)
      or (has_none_after and is_tapped_exit(city, limits, first, last, goal, exit))
    none => has_none_after
      and not is_owed_exit(city, limits, first, last, goal)
      and every exit: Call { not is_tapped_exit(city, limits, first, last, goal, exit) }
  }
}

// The exit that's assumed for each of a card's rides, if any. They have to be in order of time.
pub fn home_exits(city: Network, limits: Limits, calendar: Calendar, rides: [Ride]) -> List<Call?> {
  spec service_days = rides.map(ride => calendar.local_time(ride.taps[0].time).service_day)
  claim result.size == rides.size
  claim every i, assumed in result { is_assumed(city, limits, rides, service_days, i, assumed) }

  // Wherever home is, an assumption never replaces an exit that's known.
  claim every i, assumed in result { assumed is none or rides[i].exit is :unknown(_) }

  // Nor does it take a rider off another bus, or off their own before they got on.
  claim every i, assumed in result {
    if assumed is some(exit) {
      (first, last) = (rides[i].taps[0], rides[i].taps[rides[i].taps.size - 1])
      tap = if last.boarding == :on_run(exit) { first } else { last }
      tap.pickup(city) is some(start)
        and exit.run == start.run
        and exit.position >= start.ahead
        and tap.time < city.arrival(exit).time <= tap.time + limits.max_ride
    }
  }

  claim every i, assumed in result {
    if assumed is some(exit) and are_in_order(city, rides[i].taps) {
      is_possible(city, limits, rides[i].taps[0], rides.get(i + 1).map(next => next.taps[0]), exit)
    }
  }

  // Nor does it keep them on the bus for so long that they couldn't have made their next tap.
  claim every i, assumed in result {
    if assumed is some(exit) and rides.get(i + 1) is some(next) {
      got_off = city.arrival(exit)
      got_off.time <= next.taps[0].time
        and if next.taps[0].stop(city) is some(stop) {
          got_off.time + limits.walk_time(city.stops.meters_between(got_off.stop, stop))
            <= next.taps[0].time
        }
    }
  }

  days = rides.map(ride => calendar.local_time(ride.first_tap().time).service_day)
  ends_by_day = ends_of(days)
  var exits = List<Call?>()
  for i, day in days {
    invariant exits.size == i
    invariant every done, assumed in exits { is_assumed(city, limits, rides, days, done, assumed) }

    ends = ends_by_day.get(day) else panic("every ride's day has its ends")
    exits.push(if i == ends.last { last_exit(city, limits, rides, ends) } else { none })
  }

  exits
}

// A day's rides needn't be together, since the clocks can go back over the next day's start.
fn ends_of(days: [Int]) -> Map<Int, Ends> {
  claim every day in days { result.has(day) }
  claim every day, ends in result { ends.are_of(days, day) }

  var ends_by_day = Map<Int, Ends>()
  for i, day in days {
    invariant every seen in days[..i] { ends_by_day.has(seen) }
    invariant every seen, ends in ends_by_day { ends.are_of(days[..i], seen) }

    ends_by_day.get_or_insert(day, Ends { first: i, last: i }).last = i
  }

  ends_by_day
}

fn last_exit(city: Network, limits: Limits, rides: [Ride], ends: Ends) -> Call? {
  claim if rides[ends.last].exit is :unknown(_)
      and rides[ends.first].taps[0].stop(city) is some(stop) {
    leads_home(
      city,
      limits,
      rides[ends.last].taps,
      Goal { stop, next_tap: rides.get(ends.last + 1).map(next => next.taps[0]) },
      result,
    )
  } else {
    result is none
  }

  ride = rides[ends.last]
  if ride.exit is :at(_) { return none }

  home = try rides[ends.first].first_tap().stop(city)
  goal = Goal { stop: home, next_tap: rides.get(ends.last + 1).map(next => next.first_tap()) }
  last = ride.taps[ride.taps.size - 1]
  exit_toward(city, limits, last, goal).call()
    else tapped_exit(city, limits, ride.first_tap(), last, goal)
}
