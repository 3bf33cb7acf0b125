// Tells a transfer from a short errand.
import ./connections { Connection, connect }
import ./limits { Limits }
import ./network { Network }
import ./rides { Ride }
import ./stops { StopId }

// Nobody who's only passing through goes more than this many times the direct distance.
const longest_detour = 3

// What the rider did after a ride. With `home`, the ride's exit is only assumed.
pub type Link = transfer(Connection) | errand(Connection, Sign) | stay | home | unknown

// What gave an errand away.
pub table Sign | meaning: Str {
  turned_back  | "the rider turned back"
  let_pass     | "the rider let a connection pass, and stayed on"
  same_route   | "the rider left a bus for a later one on its route"
}

// Whether a link is the one that README.md's rules give for what happened between two rides.
spec fn is_link(
  city: Network,
  limits: Limits,
  earlier: [Ride],
  ride: Ride,
  next: Ride,
  then: Link,
) -> Bool {
  match connect(city, limits, ride, next) {
    :unknown => then is :unknown
    :long => then is :stay
    :short(connection) => if is_errand(city, limits, earlier, ride, next, connection) {
      then is :errand(same, _) and same == connection
    } else {
      then == :transfer(connection)
    }
  }
}

spec fn is_errand(
  city: Network,
  limits: Limits,
  earlier: [Ride],
  ride: Ride,
  next: Ride,
  connection: Connection,
) -> Bool {
  left = city.runs[connection.exit.run]
  goes_back(city, limits, ride, next)
    or (any each in earlier { goes_back(city, limits, each, next) })
    or not is_prompt(city, limits, connection, next.taps[0].time)
    or (left.route == city.runs[connection.pickup.run].route
      and connection.exit.position < left.arrivals.size - 1
      and if next.exit is :at(end) {
        any arrival in left.arrivals {
          city.stops.meters_between(arrival.stop, city.arrival(end).stop) <= limits.max_walk
        }
      })
}

spec fn goes_back(city: Network, limits: Limits, ride: Ride, next: Ride) -> Bool {
  start = ride.taps[0].stop(city) else return false
  pickup = next.taps[0].pickup(city) else return false
  arrivals = city.runs[pickup.run].arrivals
  turn = pickup.stop
  if next.exit is :at(exit) {
    return is_roundabout(city, start, turn, city.arrival(exit).stop)
  }

  any arrival in arrivals[pickup.ahead..] {
    city.stops.meters_between(start, arrival.stop) <= limits.max_walk
      and is_roundabout(city, start, turn, arrival.stop)
  }
}

spec fn is_roundabout(city: Network, start: StopId, turn: StopId, end: StopId) -> Bool {
  city.stops.meters_between(start, turn) + city.stops.meters_between(turn, end)
    > 3 * city.stops.meters_between(start, end)
}

// `earlier` has the journey's rides before `ride`.
pub fn link(city: Network, limits: Limits, earlier: [Ride], ride: Ride, next: Ride) -> Link {
  claim is_link(city, limits, earlier, ride, next, result)

  // A transfer starts at the ride's exit, and ends at the next boarding.
  claim if result is :transfer(connection) {
    ride.exit == :at(connection.exit) and next.taps[0].pickup(city) == connection.pickup
  }

  // A long wait, or one that went on well after a useful bus had come, is never a transfer's cost.
  claim if result is :transfer(connection) {
    is_prompt(city, limits, connection, next.taps[0].time)
  }

  // Nobody is held to have left their own route if their first bus was never within a walk of where
  // they were going.
  claim if result is :errand(_, :same_route) and ride.exit is :at(off) and next.exit is :at(end) {
    any arrival in city.runs[off.run].arrivals {
      city.stops.meters_between(arrival.stop, city.arrival(end).stop) <= limits.max_walk
    }
  }

  connection = match connect(city, limits, ride, next) {
    :short(short) => short
    :long => return :stay
    :unknown => return :unknown
  }

  if turns_back(city, limits, ride, next)
      or earlier.any(each => turns_back(city, limits, each, next)) {
    :errand(connection, :turned_back)
  } else if lingered(city, limits, connection, next.first_tap().time) {
    :errand(connection, :let_pass)
  } else if left_own_route(city, limits, connection, next) {
    :errand(connection, :same_route)
  } else {
    :transfer(connection)
  }
}

spec fn is_prompt(city: Network, limits: Limits, connection: Connection, tapped: Moment) -> Bool {
  connection.wait <= limits.max_wait
    and every call in connection.passed { tapped - city.arrival(call).time <= limits.patience }
}

fn lingered(city: Network, limits: Limits, connection: Connection, tapped: Moment) -> Bool {
  connection.passed.any(call => tapped - city.arrival(call).time > limits.patience)
}

// The rider had to change if the first bus went no further, or if they were bound for another
// branch, which it never came near.
fn left_own_route(city: Network, limits: Limits, connection: Connection, next: Ride) -> Bool {
  if city.route(connection.exit) != connection.pickup.route(city) { return false }
  if city.arrivals_after(connection.exit).is_empty() { return false }

  end = next.exit.call() else return true
  city.runs[connection.exit.run].arrivals.any(arrival => {
    city.stops.meters_between(arrival.stop, city.arrival(end).stop) <= limits.max_walk
  })
}

// Whether `next` heads back to where `ride` began. If its exit is unknown, as on a card's last
// ride, it does if it could have taken the rider back to within a walk of there.
fn turns_back(city: Network, limits: Limits, ride: Ride, next: Ride) -> Bool {
  start = ride.first_tap().stop(city) else panic("a ride with an exit has a stop")
  pickup = next.first_tap().pickup(city) else panic("a connection leads to a run")
  turn = pickup.stop
  match next.exit {
    :at(exit) => is_detour(city, start, turn, city.arrival(exit).stop)
    :unknown(_) => pickup.arrivals_ahead(city).any(arrival => {
      city.stops.meters_between(start, arrival.stop) <= limits.max_walk
        and is_detour(city, start, turn, arrival.stop)
    })
  }
}

fn is_detour(city: Network, start: StopId, turn: StopId, end: StopId) -> Bool {
  by_turn = city.stops.meters_between(start, turn) + city.stops.meters_between(turn, end)
  by_turn > longest_detour * city.stops.meters_between(start, end)
}
