// Assumes that a rider ends each service day at the stop where they began it.
import ./exit_checks { is_possible }
import ./exits { Goal, exit_toward }
import ./limits { Limits }
import ./network { Call, Network }
import ./period { Calendar }
import ./rides { Ride }

// Whether to assume that, and if so, the calendar that gives the service days.
pub type AssumeHome = no | yes(Calendar)

// The positions of a service day's first and last rides.
data Ends { first: Size, last: Size }

spec fn Ends.are_of(self, days: [Int], day: Int) -> Bool {
  days.get(@first) == day
    and days.get(@last) == day
    and every i, each in days { each != day or @first <= i <= @last }
}

// README.md's rule for whether ride `i` is bound for home, and where that is. `days` has each
// ride's service day.
spec fn is_home_goal(city: Network, rides: [Ride], days: [Int], i: Int, goal: Goal?) -> Bool {
  if rides[i].exit is :at(_) or any later in i + 1..days.size { days[later] == days[i] } {
    return goal is none
  }

  first = days.find(days[i]) else return false
  home = rides[first].first_tap().stop(city) else return goal is none
  goal == Goal { stop: home, next_tap: rides.get(i + 1).map(next => next.first_tap()) }
}

// The exit that's assumed for each of a card's rides, if any. They have to be in order of time.
pub fn home_exits(city: Network, limits: Limits, calendar: Calendar, rides: [Ride]) -> List<Call?> {
  claim result.size == rides.size

  // All that's claimed of `exit_toward` holds for each ride that's bound for home.
  claim every i, assumed in result {
    ride = rides[i]
    match home_goals(city, calendar, rides)[i] {
      some(goal) =>
        assumed == exit_toward(city, limits, ride.first_tap(), ride.last_tap(), goal).call()
      none => assumed is none
    }
  }

  // Wherever home is, an assumption never replaces an exit that's known.
  claim every i, assumed in result { assumed is none or rides[i].exit is :unknown(_) }

  // Nor does it take a rider off another bus, or off their own too early or too late.
  claim every i, assumed in result {
    if assumed is some(exit) {
      next_tap = rides.get(i + 1).map(next => next.first_tap())
      is_possible(city, limits, rides[i].first_tap(), rides[i].last_tap(), next_tap, exit)
    }
  }

  goals = home_goals(city, calendar, rides)
  List.filled_by(rides.size, i => {
    ride = rides[i]
    exit_toward(city, limits, ride.first_tap(), ride.last_tap(), try goals[i]).call()
  })
}

// The goal of each ride that's bound for home.
fn home_goals(city: Network, calendar: Calendar, rides: [Ride]) -> List<Goal?> {
  spec service_days = rides.map(ride => calendar.local_time(ride.first_tap().time).service_day)
  claim result.size == rides.size
  claim every i, goal in result { is_home_goal(city, rides, service_days, i, goal) }

  days = rides.map(ride => calendar.local_time(ride.first_tap().time).service_day)
  ends_by_day = ends_of(days)
  List.filled_by(rides.size, i => {
    if rides[i].exit is :at(_) { return none }

    ends = ends_by_day.get(days[i]) else panic("every ride's day has its ends")
    if i != ends.last { return none }

    home = try rides[ends.first].first_tap().stop(city)
    Goal { stop: home, next_tap: rides.get(i + 1).map(next => next.first_tap()) }
  })
}

// A day's rides needn't be together, since the clocks can go back over the next day's start.
fn ends_of(days: [Int]) -> Map<Int, Ends> {
  claim every day in days { result.has(day) }
  claim every day, ends in result { ends.are_of(days, day) }

  var ends_by_day = Map<Int, Ends>()
  for i, day in days {
    invariant every seen in days[..i] { ends_by_day.has(seen) }
    invariant every seen, ends in ends_by_day { ends.are_of(days[..i], seen) }

    ends_by_day.get_or_insert(day, Ends { first: i, last: i }).last = i
  }

  ends_by_day
}
