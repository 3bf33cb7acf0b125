// Infers every card's journeys, and adds them all up.
import ./districts { Flows }
import ./exits { Reason }
import ./journeys { Journey, Leg, journeys_of }
import ./limits { Limits }
import ./links { Link, Sign }
import ./network { Network }
import ./taps { Cards, Tap }
import ./transfers { Costs, gains_add_up }

pub data Counts {
  rides: Int = 0,
  exits: Int = 0,
  unknown_exits: Map<Reason, Int> = Map(),
  errands: Map<Sign, Int> = Map(),
}

pub data Totals { cards: Int, counts: Counts, flows: Flows, costs: Costs }

spec fn links_of(journeys: [Journey]) -> [Link] {
  journeys.flat_map(journey => journey.legs.map(leg => leg.then))
}

spec fn all_journeys(city: Network, limits: Limits, cards: [List<Tap>]) -> [Journey] {
  cards.flat_map(taps => known_journeys(city, limits, taps) else [])
}

// To a proof, this is none if `journeys_of` doesn't return, so a spec function can call it.
fn known_journeys(city: Network, limits: Limits, taps: [Tap]) -> List<Journey>? {
  journeys_of(city, limits, taps)
}

pub fn add_up(city: Network, limits: Limits, cards: Cards) -> Totals {
  // The district totals have exactly as many taps as were read.
  claim result.flows.tap_count() == cards.tap_count()

  // They have every journey of every card, each under its own pair of districts.
  claim result.flows.has_gained(city, Flows(), all_journeys(city, limits, cards.taps.values()))

  // The transfer totals have the time of every transfer in those journeys, and no other time.
  claim result.costs.has_gained(
    city,
    Costs(),
    links_of(all_journeys(city, limits, cards.taps.values())),
  )

  var totals = Totals { cards: cards.taps.size, counts: Counts {}, flows: Flows(), costs: Costs() }
  spec var added: [Journey] = []
  for _, taps in cards.taps {
    invariant identical(
      added,
      all_journeys(city, limits, cards.taps.values()[..cards.taps.size - _rest.size()]),
    )
    invariant totals.flows.has_gained(city, Flows(), added)
    invariant totals.costs.has_gained(city, Costs(), links_of(added))

    spec before = totals.costs
    totals.add_card(city, limits, taps)
    spec more: [Journey] = known_journeys(city, limits, taps) else []
    proof gains_add_up(city, Costs(), links_of(added), before, links_of(more), totals.costs)
    prove identical(links_of(added + more), links_of(added) + links_of(more))
    spec added = added + more
  }

  totals
}

fn Totals.add_card(edit self, city: Network, limits: Limits, taps: [Tap]) {
  claim @flows.tap_count() == (old self).flows.tap_count() + taps.size
  claim @flows.has_gained(city, old @flows, known_journeys(city, limits, taps) else [])
  claim @costs.has_gained(city, old @costs, links_of(known_journeys(city, limits, taps) else []))

  journeys = journeys_of(city, limits, taps)
  for i, journey in journeys {
    invariant @flows.tap_count()
      == (old self).flows.tap_count() + journeys[..i].flat_map(each => each.taps()).size
    invariant @flows.has_gained(city, old @flows, journeys[..i])
    invariant @costs.has_gained(city, old @costs, links_of(journeys[..i]))

    @flows.add(city, journey)
    spec before = @costs
    @add_legs(city, journey.legs)
    spec more = journey.legs.map(leg => leg.then)
    proof gains_add_up(city, old @costs, links_of(journeys[..i]), before, more, @costs)
    prove identical(links_of(journeys[..i + 1]), links_of(journeys[..i]) + more)
  }
}

fn Totals.add_legs(edit self, city: Network, legs: [Leg]) {
  claim @costs.has_gained(city, old @costs, legs.map(leg => leg.then))

  for i, leg in legs {
    invariant @costs.has_gained(city, old @costs, legs[..i].map(each => each.then))

    @counts.add(leg)
    spec before = @costs
    @costs.add(city, leg.then)
    proof gains_add_up(
      city,
      old @costs,
      legs[..i].map(each => each.then),
      before,
      [leg.then],
      @costs,
    )
  }
}

fn Counts.add(edit self, leg: Leg) {
  @rides += 1
  match leg.ride.exit {
    :at(_) => @exits += 1
    :unknown(reason) => @unknown_exits.increment(reason)
  }

  if leg.then is :errand(_, sign) { @errands.increment(sign) }
}
