// Infers every card's journeys, and adds up those in the period.
part totals_by_period

import ./districts { Flow, Flows, Pair }
import ./exits { Reason }
import ./homes { AssumeHome }
import ./journeys { Journey, Leg, journeys_with_homes }
import ./limits { Limits }
import ./links { Link, Sign }
import ./network { Network }
import ./period { Period }
import ./taps { Cards, Tap }
import ./transfers { Costs, Transfer, gains_add_up }

pub data Counts {
  rides: Int = 0,
  exits: Int = 0,
  home_exits: Int = 0,  // These are among `exits` too.
  unknown_exits: Map<Reason, Int> = Map(),
  errands: Map<Sign, Int> = Map(),
}

// `outside` has the journeys that the period leaves out, which count nowhere else.
pub data Totals { cards: Int, counts: Counts, flows: Flows, costs: Costs, outside: Flow }

spec fn links_of(journeys: [Journey]) -> [Link] {
  journeys.flat_map(journey => journey.legs.map(leg => leg.then))
}

spec fn all_journeys(
  city: Network,
  limits: Limits,
  assume_home: AssumeHome,
  cards: [List<Tap>],
) -> [Journey] {
  cards.flat_map(taps => known_journeys(city, limits, assume_home, taps) else [])
}

// To a proof, this is none if `journeys_with_homes` doesn't return, so a spec function can call it.
fn known_journeys(
  city: Network,
  limits: Limits,
  assume_home: AssumeHome,
  taps: [Tap],
) -> List<Journey>? {
  journeys_with_homes(city, limits, assume_home, taps)
}

spec fn begun_in(period: Period?, journeys: [Journey]) -> [Journey] {
  journeys.filter(journey => journey.counts_in(period))
}

// The journeys are inferred from all the taps, and the period only picks which of them are counted.
pub fn add_up(
  city: Network,
  limits: Limits,
  assume_home: AssumeHome,
  cards: Cards,
  period: Period?,
) -> Totals {
  // Every tap that was read is in the district totals, or else outside the period.
  claim result.flows.tap_count() + result.outside.taps == cards.tap_count()
  claim if period is none { result.flows.tap_count() == cards.tap_count() }

  // So is every journey.
  claim result.flows.journey_count() + result.outside.journeys
    == all_journeys(city, limits, assume_home, cards.taps.values()).size

  // The district totals have all the period's journeys, each under its own pair of districts.
  claim result.flows.has_gained(
    city,
    Flows(),
    begun_in(period, all_journeys(city, limits, assume_home, cards.taps.values())),
  )

  // The transfer totals have the time of every transfer in those journeys, and no other time.
  claim result.costs.has_gained(
    city,
    Costs(),
    links_of(begun_in(period, all_journeys(city, limits, assume_home, cards.taps.values()))),
  )

  var totals = Totals {
    cards: 0,
    counts: Counts {},
    flows: Flows(),
    costs: Costs(),
    outside: Flow {},
  }

  spec var added: [Journey] = []
  for _, taps in cards.taps {
    invariant identical(
      added,
      begun_in(
        period,
        all_journeys(
          city,
          limits,
          assume_home,
          cards.taps.values()[..cards.taps.size - _rest.size()],
        ),
      ),
    )
    invariant added.size + totals.outside.journeys
      == all_journeys(
        city,
        limits,
        assume_home,
        cards.taps.values()[..cards.taps.size - _rest.size()],
      ).size
    invariant totals.flows.has_gained(city, Flows(), added)
    invariant totals.costs.has_gained(city, Costs(), links_of(added))

    spec before = totals
    totals.add_card(city, period, journeys_with_homes(city, limits, assume_home, taps))
    spec more = begun_in(period, known_journeys(city, limits, assume_home, taps) else [])
    proof districts.gains_add_up(city, Flows(), added, before.flows, more, totals.flows)
    proof gains_add_up(city, Costs(), links_of(added), before.costs, links_of(more), totals.costs)
    prove identical(links_of(added + more), links_of(added) + links_of(more))
    spec added = added + more
  }

  totals
}

fn Totals.add_card(edit self, city: Network, period: Period?, journeys: [Journey]) {
  claim @flows.tap_count() + @outside.taps
    == (old self).flows.tap_count()
      + old @outside.taps
      + journeys.flat_map(each => each.taps()).size
  claim @outside.journeys == old @outside.journeys + journeys.size - begun_in(period, journeys).size
  claim if period is none { @outside == old @outside }
  claim @flows.has_gained(city, old @flows, begun_in(period, journeys))
  claim @costs.has_gained(city, old @costs, links_of(begun_in(period, journeys)))

  var has_journey = false
  for i, journey in journeys {
    invariant @outside.journeys == old @outside.journeys + i - begun_in(period, journeys[..i]).size
    invariant @flows.has_gained(city, old @flows, begun_in(period, journeys[..i]))
    invariant @costs.has_gained(city, old @costs, links_of(begun_in(period, journeys[..i])))

    if not journey.counts_in(period) {
      @outside.add(journey)
      continue
    }

    has_journey = true
    spec before = self
    @flows.add(city, journey)
    @add_legs(city, journey.legs)
    spec done = begun_in(period, journeys[..i])
    spec more = journey.legs.map(leg => leg.then)
    proof districts.gains_add_up(city, old @flows, done, before.flows, [journey], @flows)
    proof gains_add_up(city, old @costs, links_of(done), before.costs, more, @costs)
    prove identical(links_of(done + [journey]), links_of(done) + more)
  }

  if has_journey { @cards += 1 }
}

fn Totals.add_legs(edit self, city: Network, legs: [Leg]) {
  claim @costs.has_gained(city, old @costs, legs.map(leg => leg.then))

  for i, leg in legs {
    invariant @costs.has_gained(city, old @costs, legs[..i].map(each => each.then))

    @counts.add(leg)
    spec before = @costs
    @costs.add(city, leg.then)
    proof gains_add_up(
      city,
      old @costs,
      legs[..i].map(each => each.then),
      before,
      [leg.then],
      @costs,
    )
  }
}

fn Counts.add(edit self, leg: Leg) {
  @rides += 1
  match leg.ride.exit {
    :at(_) => @exits += 1
    :unknown(reason) => @unknown_exits.increment(reason)
  }

  if leg.then is :home { @home_exits += 1 }
  if leg.then is :errand(_, sign) { @errands.increment(sign) }
}
