// Links one card's rides into journeys.
import ./homes { AssumeHome, home_exits }
import ./limits { Limits }
import ./links { Link, link }
import ./network { Call, Network }
import ./period { Period }
import ./rides { Ride, rides_of }
import ./stops { StopId }
import ./taps { Tap }

pub data Leg { ride: Ride, then: Link }

pub type Journey { pub readonly legs: List<Leg> }
  claim @legs.size > 0
  // A journey goes on through every transfer, and ends at anything else.
  claim every i, leg in @legs { (leg.then is :transfer(_)) == (i < @legs.size - 1) }
  // Nothing is known of what followed a ride that has no exit.
  claim every leg in @legs { leg.ride.exit is :at(_) or leg.then is :unknown }

pub spec fn Journey.taps(self) -> [Tap] { @legs.flat_map(leg => leg.ride.taps) }

pub fn Journey.tap_count(self) -> Int {
  claim result == @taps().size

  var count = 0
  for leg in @legs { count += leg.ride.taps.size }

  count
}

pub fn Journey.origin(self, city: Network) -> StopId? { @legs[0].ride.first_tap().stop(city) }

pub fn Journey.destination(self, city: Network) -> StopId? {
  city.arrival(try @legs[@legs.size - 1].ride.exit.call()).stop
}

// A journey goes by its first tap, however late the rest of it comes. With no period, all count.
pub fn Journey.counts_in(self, period: Period?) -> Bool {
  claim result == if period is some(given) { given.has(@legs[0].ride.taps[0].time) }

  chosen = period else return true
  chosen.has(@legs[0].ride.first_tap().time)
}

// Whether each leg has the right link to the ride after it. `following` comes after the last leg.
spec fn are_linked(city: Network, limits: Limits, legs: [Leg], following: Ride?) -> Bool {
  every i, leg in legs {
    match legs.get(i + 1)?.ride else following {
      some(next) =>
        known_link(city, limits, legs[..i].map(each => each.ride), leg.ride, next) == leg.then
      none => leg.then is :unknown
    }
  }
}

// To a proof, this is none if `link` doesn't return, so a spec function can call it.
fn known_link(city: Network, limits: Limits, earlier: [Ride], ride: Ride, next: Ride) -> Link? {
  link(city, limits, earlier, ride, next)
}

spec fn first_ride(journeys: [Journey], n: Int) -> Ride? { (try journeys.get(n)).legs[0].ride }

// The taps may be in any order. Those at the same instant are taken as they come.
pub fn journeys_of(city: Network, limits: Limits, taps: [Tap]) -> List<Journey> {
  // Every tap is in exactly one journey.
  claim is_permutation(result.flat_map(journey => journey.taps()), taps)

  // What's claimed of the exits in `rides_of` holds for the journeys too.
  claim result.flat_map(journey => journey.legs.map(leg => leg.ride))
    == rides_of(city, limits, in_time_order(taps))

  // So does what's claimed of transfers, errands and the buses let pass.
  claim every n, journey in result {
    are_linked(city, limits, journey.legs, first_ride(result, n + 1))
  }

  join(city, limits, rides_of(city, limits, in_time_order(taps)))
}

spec fn legs_of(journeys: [Journey]) -> [Leg] { journeys.flat_map(journey => journey.legs) }

// Whether these are the same legs, except that a last one with no exit may now go home.
spec fn Journey.keeps(self, before: Journey) -> Bool {
  @legs.size == before.legs.size and every i, leg in @legs {
    was = before.legs[i]
    leg == was
      or (leg.ride.taps == was.ride.taps
        and was.ride.exit is :unknown(_)
        and was.then is :unknown
        and leg.then is :home)
  }
}

// Whether these are the legs in `before`, each with any exit that's assumed for it.
spec fn have_exits(legs: [Leg], before: [Leg], exits: [Call?]) -> Bool {
  legs.size == before.size == exits.size and every i, leg in legs {
    match exits[i] {
      some(exit) => leg.ride.exit == :at(exit) and leg.then is :home
      none => leg == before[i]
    }
  }
}

// Any exits for home are added after the rides are linked, since a ride's exit is evidence of
// whether the wait before it was an errand.
pub fn journeys_with_homes(
  city: Network,
  limits: Limits,
  assume_home: AssumeHome,
  taps: [Tap],
) -> List<Journey> {
  spec plain = journeys_of(city, limits, taps)
  claim if assume_home is :no { result == plain }

  // No known exit changes, and nor do a journey's taps, a transfer or an errand.
  claim result.size == plain.size and every n, journey in result { journey.keeps(plain[n]) }
  claim is_permutation(result.flat_map(journey => journey.taps()), taps)

  // What's claimed of `home_exits` holds for the journeys too.
  claim if assume_home is :yes(calendar) {
    assumed = home_exits(city, limits, calendar, rides_of(city, limits, in_time_order(taps)))
    have_exits(legs_of(result), legs_of(plain), assumed)
  }

  var journeys = journeys_of(city, limits, taps)
  if assume_home is :yes(calendar) {
    rides = journeys.flat_map(journey => journey.legs.map(leg => leg.ride))
    proof rides_match_legs(journeys)
    end_at_homes(edit journeys, home_exits(city, limits, calendar, rides))
  }

  journeys
}

proof fn rides_match_legs(journeys: [Journey]) {
  claim journeys.flat_map(journey => journey.legs.map(leg => leg.ride))
    == legs_of(journeys).map(leg => leg.ride)
}

// `exits` has an item for each of the journeys' rides.
fn end_at_homes(edit journeys: List<Journey>, exits: [Call?]) {
  proved require exits.size == legs_of(journeys).size
  proved require every i, leg in legs_of(journeys) {
    exits[i] is none or leg.ride.exit is :unknown(_)
  }

  claim journeys.size == (old journeys).size
  claim every n, journey in journeys { journey.keeps((old journeys)[n]) }
  claim journeys.flat_map(each => each.taps()) == (old journeys).flat_map(each => each.taps())
  claim have_exits(legs_of(journeys), legs_of(old journeys), exits)

  spec before = journeys
  var ride_count = 0
  for n, edit journey in journeys {
    invariant journeys.size == before.size and journeys[n..] == before[n..]
    invariant every done in 0..n { journeys[done].keeps(before[done]) }
    invariant ride_count == legs_of(before[..n]).size and ride_count <= exits.size
    invariant have_exits(legs_of(journeys[..n]), legs_of(before[..n]), exits[..ride_count])

    prove legs_of(before) == legs_of(before[..n]) + journey.legs + legs_of(before[n + 1..])
    spec start = ride_count
    ride_count += journey.legs.size

    // A ride with no exit is the last of its journey.
    prove every i in 0..journey.legs.size - 1 { exits[start + i] is none }
    if exits[ride_count - 1] is some(exit) { journey.end_at_home(exit) }
  }
}

fn Journey.end_at_home(edit self, exit: Call) {
  claim @taps() == (old self).taps()

  edit last = @legs[@legs.size - 1]
  last.ride.exit = :at(exit)
  last.then = :home
}

fn in_time_order(taps: [Tap]) -> List<Tap> {
  claim is_permutation(result, taps)
  claim every i in 1..result.size { result[i - 1].time <= result[i].time }

  taps.sorted_by(tap => tap.time)
}

fn join(city: Network, limits: Limits, rides: [Ride]) -> List<Journey> {
  // The rides are kept in order, and with the exits that they came with.
  claim result.flat_map(journey => journey.legs.map(leg => leg.ride)) == rides
  claim result.flat_map(journey => journey.taps()) == rides.flat_map(ride => ride.taps)
  claim every n, journey in result {
    are_linked(city, limits, journey.legs, first_ride(result, n + 1))
  }

  var journeys = List<Journey>(), legs = List<Leg>()
  for i, ride in rides {
    invariant journeys.flat_map(journey => journey.legs.map(leg => leg.ride))
        + legs.map(leg => leg.ride)
      == rides[..i]
    invariant journeys.flat_map(journey => journey.taps()) + legs.flat_map(leg => leg.ride.taps)
      == rides[..i].flat_map(each => each.taps)
    invariant legs.size <= i and legs.map(leg => leg.ride) == rides[i - legs.size..i]
    invariant are_linked(city, limits, legs, rides.get(i))
    invariant every n, journey in journeys {
      are_linked(
        city,
        limits,
        journey.legs,
        first_ride(journeys, n + 1) else rides.get(i - legs.size),
      )
    }

    then = if rides.get(i + 1) is some(next) {
      link(city, limits, rides[i - legs.size..i], ride, next)
    } else {
      Link.unknown
    }

    goes_on = then is :transfer(_)
    legs.push(Leg { ride, then })
    if not goes_on { journeys.push(Journey { legs: replace(edit legs, []) }) }
  }

  journeys
}
