// Proves that periods which cover all time once add up to the whole, row by row.
part of totals

// What `add_up` claims of its tables.
spec fn Totals.are_of(self, city: Network, journeys: [Journey]) -> Bool {
  @flows.has_gained(city, Flows(), journeys)
    and @costs.has_gained(city, Costs(), links_of(journeys))
}

pub data Part { period: Period, totals: Totals }

// The periods only have to cover the times at which a journey began.
spec fn cover_once(parts: [Part], journeys: [Journey]) -> Bool {
  every journey in journeys { parts.count(each => journey.counts_in(each.period)) == 1 }
}

pub proof fn periods_add_up(
  city: Network,
  journeys: [Journey],
  parts: [Part],
  whole: Totals,
  pair: Pair,
  transfer: Transfer,
) {
  require cover_once(parts, journeys), whole.are_of(city, begun_in(none, journeys))
  require every each in parts { each.totals.are_of(city, begun_in(each.period, journeys)) }

  spec flow = whole.flows.between(pair)
  claim flow.journeys == parts.sum(each => each.totals.flows.between(pair).journeys)
  claim flow.taps == parts.sum(each => each.totals.flows.between(pair).taps)

  // A Duration stops at 2^60 microseconds.
  spec cost = whole.costs.at(transfer)
  claim cost.walk.micros()
    == min(parts.sum(each => each.totals.costs.at(transfer).walk.micros()), 1 << 60)
  claim cost.wait.micros()
    == min(parts.sum(each => each.totals.costs.at(transfer).wait.micros()), 1 << 60)

  rows_are_sums(city, whole, journeys, pair, transfer)
  prove every each in parts {
    has_sums(city, each.totals, begun_in(each.period, journeys), pair, transfer)
  }

  sum_by_period(
    parts,
    journeys,
    journey => journeys_in(city, journey, pair),
    each => each.totals.flows.between(pair).journeys,
  )
  sum_by_period(
    parts,
    journeys,
    journey => taps_in(city, journey, pair),
    each => each.totals.flows.between(pair).taps,
  )
  time_by_period(
    parts,
    journeys,
    journey => walk_in(city, journey, transfer),
    each => each.totals.costs.at(transfer).walk.micros(),
  )
  time_by_period(
    parts,
    journeys,
    journey => wait_in(city, journey, transfer),
    each => each.totals.costs.at(transfer).wait.micros(),
  )
}

// These four give what one journey adds to a row.
spec fn journeys_in(city: Network, journey: Journey, pair: Pair) -> Int {
  if districts.goes_between(city, journey, pair) { 1 } else { 0 }
}

spec fn taps_in(city: Network, journey: Journey, pair: Pair) -> Int {
  if districts.goes_between(city, journey, pair) { journey.taps().size } else { 0 }
}

spec fn walk_in(city: Network, journey: Journey, transfer: Transfer) -> Int {
  journey.legs.map(leg => leg.then).sum(link => transfers.share(city, link, transfer).walk.micros())
}

spec fn wait_in(city: Network, journey: Journey, transfer: Transfer) -> Int {
  journey.legs.map(leg => leg.then).sum(link => transfers.share(city, link, transfer).wait.micros())
}

spec fn has_sums(
  city: Network,
  totals: Totals,
  journeys: [Journey],
  pair: Pair,
  transfer: Transfer,
) -> Bool {
  (flow, cost) = (totals.flows.between(pair), totals.costs.at(transfer))
  flow.journeys == journeys.sum(journey => journeys_in(city, journey, pair))
    and flow.taps == journeys.sum(journey => taps_in(city, journey, pair))
    and is_capped(cost.walk.micros(), journeys.sum(journey => walk_in(city, journey, transfer)))
    and is_capped(cost.wait.micros(), journeys.sum(journey => wait_in(city, journey, transfer)))
}

proof fn rows_are_sums(
  city: Network,
  totals: Totals,
  journeys: [Journey],
  pair: Pair,
  transfer: Transfer,
) {
  require totals.are_of(city, journeys)
  claim has_sums(city, totals, journeys, pair, transfer)

  filter_sum(
    journeys,
    journey => districts.goes_between(city, journey, pair),
    journey => journey.taps().size,
  )
  prove totals.flows.between(pair).journeys
    == journeys.sum(journey => journeys_in(city, journey, pair))
  prove totals.flows.between(pair).taps == journeys.sum(journey => taps_in(city, journey, pair))
  sum_by_journey(
    journeys,
    link => transfers.share(city, link, transfer).walk.micros(),
    journey => walk_in(city, journey, transfer),
  )
  sum_by_journey(
    journeys,
    link => transfers.share(city, link, transfer).wait.micros(),
    journey => wait_in(city, journey, transfer),
  )
}

proof fn sum_by_journey(
  journeys: [Journey],
  amount: fn(Link) -> Int,
  subtotal: fn(Journey) -> Int,
) {
  require every journey in journeys {
    subtotal(journey) == journey.legs.map(leg => leg.then).sum(amount)
  }

  claim links_of(journeys).sum(amount) == journeys.sum(subtotal)
}

proof fn sum_by_period(
  parts: [Part],
  journeys: [Journey],
  amount: fn(Journey) -> Int,
  subtotal: fn(Part) -> Int,
) {
  require cover_once(parts, journeys)
  require every each in parts {
    subtotal(each) == begun_in(each.period, journeys).sum(amount)
  }

  claim parts.sum(subtotal) == journeys.sum(amount)

  sum_by_rows_or_columns(
    parts,
    journeys,
    (each, journey) => if journey.counts_in(each.period) { amount(journey) } else { 0 },
    subtotal,
    amount,
  )
}

proof fn time_by_period(
  parts: [Part],
  journeys: [Journey],
  micros: fn(Journey) -> Int,
  subtotal: fn(Part) -> Int,
) {
  require cover_once(parts, journeys)
  require every each in parts {
    is_capped(subtotal(each), begun_in(each.period, journeys).sum(micros))
  }

  claim min(parts.sum(subtotal), 1 << 60) == min(journeys.sum(micros), 1 << 60)

  sum_by_period(parts, journeys, micros, each => begun_in(each.period, journeys).sum(micros))
  sum_of_capped(parts, subtotal, each => begun_in(each.period, journeys).sum(micros))
}

spec fn is_capped(micros: Int, exact: Int) -> Bool { exact >= 0 and micros == min(exact, 1 << 60) }

proof fn sum_of_capped(parts: [Part], capped: fn(Part) -> Int, exact: fn(Part) -> Int) {
  require every each in parts { is_capped(capped(each), exact(each)) }
  claim 0 <= min(parts.sum(capped), 1 << 60)
    and min(parts.sum(capped), 1 << 60) == min(parts.sum(exact), 1 << 60)
}
