// Assumes that a rider ends each service day at the stop where they began it.
import ./exits { exit_toward }
import ./limits { Limits }
import ./network { Call, Network }
import ./period { Calendar }
import ./rides { Ride }

// The positions of a service day's first and last rides.
data Ends { first: Size, last: Size }

// The exit that's assumed for each of a card's rides, if any. They have to be in order of time.
pub fn home_exits(city: Network, limits: Limits, calendar: Calendar, rides: [Ride]) -> List<Call?> {
  days = rides.map(ride => calendar.local_time(ride.first_tap().time).service_day)
  ends_by_day = ends_of(days)
  var exits = List<Call?>()
  for i, day in days {
    ends = ends_by_day.get(day) else panic("every ride's day has its ends")
    exits.push(if i == ends.last { last_exit(city, limits, rides, ends) } else { none })
  }

  exits
}

// A day's rides needn't be together, since the clocks can go back over the next day's start.
fn ends_of(days: [Int]) -> Map<Int, Ends> {
  var ends_by_day = Map<Int, Ends>()
  for i, day in days {
    ends_by_day.get_or_insert(day, Ends { first: i, last: i }).last = i
  }

  ends_by_day
}

fn last_exit(city: Network, limits: Limits, rides: [Ride], ends: Ends) -> Call? {
  ride = rides[ends.last]
  if ride.exit is :at(_) { return none }

  home = try rides[ends.first].first_tap().stop(city)
  following = rides.get(ends.last + 1).map(next => next.first_tap())
  exit_toward(city, limits, ride.taps[ride.taps.size - 1], home, following).call()
}
