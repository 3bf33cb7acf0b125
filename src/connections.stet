// What happened between getting off one bus and boarding the next.
import ./limits { Limits, Span }
import ./network { Call, Network }
import ./pickups { Pickup }
import ./rides { Ride }

pub data Connection {
  exit: Call,
  pickup: Pickup,
  walk: Span,
  wait: Span,
  passed: List<Call>,  // The buses that the rider let pass, in order of time.
}

// It's unknown unless the first ride's exit and the second one's run are both known.
pub type Gap = short(Connection) | long | unknown

// Whether the rider could have boarded `other`, with the margin to spare, before they tapped.
spec fn could_have_caught(
  city: Network,
  limits: Limits,
  connection: Connection,
  next: Ride,
  other: Call,
) -> Bool {
  city.has(other)
    and city.arrival(other).stop == connection.pickup.stop
    and city.arrival(connection.exit).time + connection.walk + limits.margin
      <= city.arrival(other).time
    and city.arrival(other).time <= next.taps[0].time
}

// README.md's rule for a bus that was worth catching, which `would_have_served` has to follow.
spec fn was_useful(city: Network, other: Call, pickup: Pickup, exit: Call?) -> Bool {
  if other.run == pickup.run or city.arrival(other).time >= pickup.time { return false }

  own = city.runs[pickup.run]
  rival = city.runs[other.run]
  if exit is none and (rival.route != own.route or pickup.ahead == own.arrivals.size) {
    return false
  }

  goal = if exit is some(call) { city.arrival(call) } else { own.arrivals[own.arrivals.size - 1] }
  any position in other.position + 1..rival.arrivals.size {
    rival.arrivals[position].stop == goal.stop and rival.arrivals[position].time < goal.time
  }
}

pub fn connect(city: Network, limits: Limits, ride: Ride, next: Ride) -> Gap {
  claim (result is :unknown) == (ride.exit is :unknown(_) or next.taps[0].pickup(city) is none)

  // The time from the exit to the next tap is a walk and then a wait, which may be a long one.
  claim if ride.exit is :at(exit) and next.taps[0].pickup(city) is some(pickup) {
    walk = limits.walk_time(city.stops.meters_between(city.arrival(exit).stop, pickup.stop))
    wait = next.taps[0].time - (city.arrival(exit).time + walk)
    if wait > limits.max_wait {
      result is :long
    } else {
      result is :short(connection)
        and connection.exit == exit
        and connection.pickup == pickup
        and connection.walk == walk
        and connection.wait == wait
    }
  }

  // A bus was let pass exactly when the rider could have caught it, and it was worth catching.
  claim if result is :short(connection) {
    every other: Call {
      connection.passed.has(other)
        == (could_have_caught(city, limits, connection, next, other)
          and was_useful(city, other, connection.pickup, next.exit.call()))
    }
  }

  // Whatever the limits, nobody lets a bus pass while they're still on the one before.
  claim if result is :short(connection) {
    every other in connection.passed {
      city.arrival(other).time >= city.arrival(connection.exit).time
    }
  }

  exit = ride.exit.call() else return :unknown
  pickup = next.first_tap().pickup(city) else return :unknown
  got_off = city.arrival(exit)
  walk = limits.walk_time(city.stops.meters_between(got_off.stop, pickup.stop))
  ready = got_off.time + walk
  tapped = next.first_tap().time

  // This comes before the search below, since a stay can span weeks of buses.
  if tapped - ready > limits.max_wait { return :long }

  passed = city.calls_at(pickup.stop, ready + limits.margin, tapped)
    .filter(other => would_have_served(city, other, pickup, next.exit.call()))
  :short(Connection { exit, pickup, walk, wait: tapped - ready, passed })
}

// Whether another bus came first, and would have got the rider there sooner. If their exit is
// unknown, it has to be on the same route and go all the way to where theirs did.
fn would_have_served(city: Network, other: Call, pickup: Pickup, exit: Call?) -> Bool {
  require Int(pickup.run) < city.runs.size
  claim result == was_useful(city, other, pickup, exit)

  if other.run == pickup.run { return false }
  if city.arrival(other).time >= pickup.time { return false }
  if exit is none and city.route(other) != pickup.route(city) { return false }

  goal =
    exit.map(call => city.arrival(call)) else pickup.arrivals_ahead(city).last() else return false
  city.arrivals_after(other).any(arrival => arrival.stop == goal.stop and arrival.time < goal.time)
}
