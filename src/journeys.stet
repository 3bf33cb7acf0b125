// Links one card's rides into journeys.
import ./homes { home_exits }
import ./limits { Limits }
import ./links { Link, link }
import ./network { Call, Network }
import ./period { Calendar, Period }
import ./rides { Ride, rides_of }
import ./stops { StopId }
import ./taps { Tap }

pub data Leg { ride: Ride, then: Link }

pub type Journey { pub readonly legs: List<Leg> }
  claim @legs.size > 0
  // A journey goes on through every transfer, and ends at anything else.
  claim every i, leg in @legs { (leg.then is :transfer(_)) == (i < @legs.size - 1) }

pub spec fn Journey.taps(self) -> [Tap] { @legs.flat_map(leg => leg.ride.taps) }

pub fn Journey.tap_count(self) -> Int {
  claim result == @taps().size

  var count = 0
  for leg in @legs { count += leg.ride.taps.size }

  count
}

pub fn Journey.origin(self, city: Network) -> StopId? { @legs[0].ride.first_tap().stop(city) }

pub fn Journey.destination(self, city: Network) -> StopId? {
  city.arrival(try @legs[@legs.size - 1].ride.exit.call()).stop
}

// A journey goes by its first tap, however late the rest of it comes. With no period, all count.
pub fn Journey.counts_in(self, period: Period?) -> Bool {
  claim result == if period is some(given) { given.has(@legs[0].ride.taps[0].time) }

  chosen = period else return true
  chosen.has(@legs[0].ride.first_tap().time)
}

// Whether each leg has the right link to the ride after it. `following` comes after the last leg.
spec fn are_linked(city: Network, limits: Limits, legs: [Leg], following: Ride?) -> Bool {
  every i, leg in legs {
    match legs.get(i + 1)?.ride else following {
      some(next) =>
        known_link(city, limits, legs[..i].map(each => each.ride), leg.ride, next) == leg.then
      none => leg.then is :unknown
    }
  }
}

// To a proof, this is none if `link` doesn't return, so a spec function can call it.
fn known_link(city: Network, limits: Limits, earlier: [Ride], ride: Ride, next: Ride) -> Link? {
  link(city, limits, earlier, ride, next)
}

spec fn first_ride(journeys: [Journey], n: Int) -> Ride? { (try journeys.get(n)).legs[0].ride }

// The taps may be in any order. Those at the same instant are taken as they come.
pub fn journeys_of(city: Network, limits: Limits, taps: [Tap]) -> List<Journey> {
  // Every tap is in exactly one journey.
  claim is_permutation(result.flat_map(journey => journey.taps()), taps)

  // What's claimed of the exits in `rides_of` holds for the journeys too.
  claim result.flat_map(journey => journey.legs.map(leg => leg.ride))
    == rides_of(city, limits, in_time_order(taps))

  // So does what's claimed of transfers, errands and the buses let pass.
  claim every n, journey in result {
    are_linked(city, limits, journey.legs, first_ride(result, n + 1))
  }

  join(city, limits, rides_of(city, limits, in_time_order(taps)))
}

// With a calendar, each of its days' last rides is assumed to go home. That comes after the rides
// are linked, since a ride's exit is evidence of whether the wait before it was an errand.
pub fn journeys_with_homes(
  city: Network,
  limits: Limits,
  home_days: Calendar?,
  taps: [Tap],
) -> List<Journey> {
  var journeys = journeys_of(city, limits, taps)
  calendar = home_days else return journeys
  rides = journeys.flat_map(journey => journey.legs.map(leg => leg.ride))
  exits = home_exits(city, limits, calendar, rides)

  // A ride with no exit is the last of its journey.
  var ride_count = 0
  for edit journey in journeys {
    ride_count += journey.legs.size
    if exits[ride_count - 1] is some(exit) { journey.end_at_home(exit) }
  }

  journeys
}

fn Journey.end_at_home(edit self, exit: Call) {
  edit last = @legs[@legs.size - 1]
  last.ride.exit = :at(exit)
  last.then = :home
}

fn in_time_order(taps: [Tap]) -> List<Tap> {
  claim is_permutation(result, taps)
  claim every i in 1..result.size { result[i - 1].time <= result[i].time }

  taps.sorted_by(tap => tap.time)
}

fn join(city: Network, limits: Limits, rides: [Ride]) -> List<Journey> {
  // The rides are kept in order, and with the exits that they came with.
  claim result.flat_map(journey => journey.legs.map(leg => leg.ride)) == rides
  claim result.flat_map(journey => journey.taps()) == rides.flat_map(ride => ride.taps)
  claim every n, journey in result {
    are_linked(city, limits, journey.legs, first_ride(result, n + 1))
  }

  var journeys = List<Journey>(), legs = List<Leg>()
  for i, ride in rides {
    invariant journeys.flat_map(journey => journey.legs.map(leg => leg.ride))
        + legs.map(leg => leg.ride)
      == rides[..i]
    invariant journeys.flat_map(journey => journey.taps()) + legs.flat_map(leg => leg.ride.taps)
      == rides[..i].flat_map(each => each.taps)
    invariant legs.size <= i and legs.map(leg => leg.ride) == rides[i - legs.size..i]
    invariant are_linked(city, limits, legs, rides.get(i))
    invariant every n, journey in journeys {
      are_linked(
        city,
        limits,
        journey.legs,
        first_ride(journeys, n + 1) else rides.get(i - legs.size),
      )
    }

    then = if rides.get(i + 1) is some(next) {
      link(city, limits, rides[i - legs.size..i], ride, next)
    } else {
      Link.unknown
    }

    goes_on = then is :transfer(_)
    legs.push(Leg { ride, then })
    if not goes_on { journeys.push(Journey { legs: replace(edit legs, []) }) }
  }

  journeys
}
