// Links one card's rides into journeys.
import ./limits { Limits }
import ./links { Link, link }
import ./network { Network }
import ./rides { Ride, rides_of }
import ./stops { StopId }
import ./taps { Tap }

pub data Leg { ride: Ride, then: Link }

pub type Journey { pub readonly legs: List<Leg> }
  claim @legs.size > 0
  // A journey goes on through every transfer, and ends at anything else.
  claim every i, leg in @legs { (leg.then is :transfer(_)) == (i < @legs.size - 1) }

pub spec fn Journey.taps(self) -> [Tap] { @legs.flat_map(leg => leg.ride.taps) }

pub fn Journey.tap_count(self) -> Int {
  claim result == @taps().size

  var count = 0
  for leg in @legs { count += leg.ride.taps.size }

  count
}

pub fn Journey.origin(self, city: Network) -> StopId? { @legs[0].ride.first_tap().stop(city) }

pub fn Journey.destination(self, city: Network) -> StopId? {
  city.arrival(try @legs[@legs.size - 1].ride.exit.call()).stop
}

// The taps may be in any order. Those at the same instant are taken as they come.
pub fn journeys_of(city: Network, limits: Limits, taps: [Tap]) -> List<Journey> {
  // Every tap is in exactly one journey.
  claim is_permutation(result.flat_map(journey => journey.taps()), taps)

  // What's claimed of the exits in `rides_of` holds for the journeys too.
  claim result.flat_map(journey => journey.legs.map(leg => leg.ride))
    == rides_of(city, limits, taps.sorted_by(tap => tap.time))

  join(city, limits, rides_of(city, limits, taps.sorted_by(tap => tap.time)))
}

fn join(city: Network, limits: Limits, rides: [Ride]) -> List<Journey> {
  // The rides are kept in order, and with the exits that they came with.
  claim result.flat_map(journey => journey.legs.map(leg => leg.ride)) == rides
  claim result.flat_map(journey => journey.taps()) == rides.flat_map(ride => ride.taps)

  var journeys = List<Journey>(), legs = List<Leg>()
  for i, ride in rides {
    invariant journeys.flat_map(journey => journey.legs.map(leg => leg.ride))
        + legs.map(leg => leg.ride)
      == rides[..i]
    invariant journeys.flat_map(journey => journey.taps()) + legs.flat_map(leg => leg.ride.taps)
      == rides[..i].flat_map(each => each.taps)

    then = if rides.get(i + 1) is some(next) {
      link(city, limits, rides[i - legs.size..i], ride, next)
    } else {
      Link.unknown
    }

    goes_on = then is :transfer(_)
    legs.push(Leg { ride, then })
    if not goes_on { journeys.push(Journey { legs: replace(edit legs, []) }) }
  }

  journeys
}
