// What happened between getting off one bus and boarding the next.
import ./limits { Limits }
import ./network { Call, Network }
import ./rides { Ride }

pub data Connection {
  exit: Call,
  boarding: Call,
  walk: Duration,
  wait: Duration,
  passed: List<Call>,  // The buses that the rider let pass, in order of time.
}

// It's unknown unless the first ride's exit and the second one's run are both known.
pub type Gap = short(Connection) | long | unknown

pub fn connect(city: Network, limits: Limits, ride: Ride, next: Ride) -> Gap {
  // A bus that was let pass came after the rider could have walked there, and before they tapped.
  // A proof would need Network to claim that its index of calls is in order.
  tested claim if result is :short(connection) {
    every call in connection.passed {
      city.arrival(connection.exit).time + connection.walk + limits.margin
          <= city.arrival(call).time
        and city.arrival(call).time <= next.first_tap().time
    }
  }

  exit = ride.exit.call() else return :unknown
  boarding = next.first_tap().call() else return :unknown
  got_off = city.arrival(exit)
  boarded = city.arrival(boarding)
  walk = limits.walk_time(city.stops.meters_between(got_off.stop, boarded.stop))
  ready = got_off.time + walk
  tapped = next.first_tap().time

  // This comes before the search below, since a stay can span weeks of buses.
  if tapped - ready > limits.max_wait { return :long }

  passed = city.calls_at(boarded.stop, ready + limits.margin, tapped)
    .filter(other => would_have_served(city, other, boarding, next.exit.call()))
  :short(Connection { exit, boarding, walk, wait: tapped - ready, passed })
}

// Whether another bus came first, and would have got the rider there sooner. If their exit is
// unknown, it has to be on the same route and go all the way to where theirs did.
fn would_have_served(city: Network, other: Call, boarding: Call, exit: Call?) -> Bool {
  if other.run == boarding.run { return false }
  if city.arrival(other).time >= city.arrival(boarding).time { return false }
  if exit is none and city.route(other) != city.route(boarding) { return false }

  goal =
    exit.map(call => city.arrival(call)) else city.arrivals_after(boarding).last() else return false
  city.arrivals_after(other).any(arrival => arrival.stop == goal.stop and arrival.time < goal.time)
}
