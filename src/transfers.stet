// Adds up the time that riders spend on each transfer.
import ./links { Link }
import ./network { Call, Network }
import ./stops { StopId }

pub data Transfer { from_route: Text, exit_stop: StopId, to_route: Text, boarding_stop: StopId }

// `let_pass` counts the transfers on which the rider let at least one connection pass.
pub data Cost { count: Int = 0, walk: Duration = 0s, wait: Duration = 0s, let_pass: Int = 0 }

pub fn Cost.total(self) -> Duration { @walk + @wait }

pub fn Cost.add(edit self, other: Cost) {
  @count += other.count
  @walk += other.walk
  @wait += other.wait
  @let_pass += other.let_pass
}

pub type Costs { pub readonly by_transfer: Map<Transfer, Cost> = Map() }

pub fn Costs.new() -> Costs {
  claim result.by_transfer.is_empty()

  Costs {}
}

pub spec fn Costs.transfer_count(self) -> Int { @by_transfer.values().sum(cost => cost.count) }

pub fn Costs.count(self) -> Int {
  claim result == @transfer_count()

  @by_transfer.values().sum(cost => cost.count)
}

pub spec fn Costs.at(self, transfer: Transfer) -> Cost { @by_transfer.get(transfer) else Cost {} }

// Whether these totals are `before` plus just the transfers among these links, each in its own row.
pub spec fn Costs.has_gained(self, city: Network, before: Costs, links: [Link]) -> Bool {
  @transfer_count() == before.transfer_count() + links.count(link => link is :transfer(_))
    and every transfer: Transfer {
      (had, has) = (before.at(transfer), @at(transfer))
      has.count == had.count + links.sum(link => share(city, link, transfer).count)
        and has.let_pass == had.let_pass + links.sum(link => share(city, link, transfer).let_pass)
        and is_sum(has.walk, had.walk, links.sum(link => share(city, link, transfer).walk.micros()))
        and is_sum(has.wait, had.wait, links.sum(link => share(city, link, transfer).wait.micros()))
    }
}

pub proof fn gains_add_up(
  city: Network,
  start: Costs,
  first: [Link],
  middle: Costs,
  second: [Link],
  end: Costs,
) {
  require middle.has_gained(city, start, first), end.has_gained(city, middle, second)
  claim end.has_gained(city, start, first + second)
}

// What a link should add to a transfer's row.
pub spec fn share(city: Network, link: Link, transfer: Transfer) -> Cost {
  if link is :transfer(made)
      and is_at(city, made.exit, transfer.from_route, transfer.exit_stop)
      and city.runs.get(Int(made.pickup.run))?.route == transfer.to_route
      and made.pickup.stop == transfer.boarding_stop {
    Cost { count: 1, walk: made.walk, wait: made.wait, let_pass: min(made.passed.size, 1) }
  } else {
    Cost {}
  }
}

spec fn is_at(city: Network, call: Call, route: Str, stop: StopId) -> Bool {
  city.has(call) and city.runs[call.run].route == route and city.stop_of(call) == stop
}

// A Duration stops at 2^60 microseconds, which is about 36,000 years.
spec fn is_sum(sum: Duration, start: Duration, micros: Int) -> Bool {
  micros >= 0 and sum.micros() == min(start.micros() + micros, 1 << 60)
}

pub fn Costs.add(edit self, city: Network, link: Link) {
  // Each transfer is counted once, and an errand or a stay adds nothing.
  claim if link is :transfer(_) {
    @count() == (old self).count() + 1
  } else {
    identical(self, old self)
  }

  claim @has_gained(city, old self, [link])

  :transfer(connection) = link else return
  transfer = Transfer {
    from_route: city.route(connection.exit),
    exit_stop: city.arrival(connection.exit).stop,
    to_route: connection.pickup.route(city),
    boarding_stop: connection.pickup.stop,
  }

  let_pass = if connection.passed.is_empty() { 0 } else { 1 }
  cost = Cost { count: 1, walk: connection.walk, wait: connection.wait, let_pass }
  @by_transfer.get_or_insert(transfer, Cost {}).add(cost)
}

// Those that cost all their riders the most time come first.
pub fn Costs.ranked(self, city: Network) -> List<(Transfer, Cost)> {
  // Each transfer has one row, with its own totals.
  claim result.size == @by_transfer.size
  claim every transfer, cost in @by_transfer { result.has((transfer, cost)) }
  claim result.sum(row => row.1.count) == @transfer_count()

  // No row costs more than the one above it.
  claim every i in 1..result.size {
    result[i - 1].1.walk + result[i - 1].1.wait >= result[i].1.walk + result[i].1.wait
  }

  @by_transfer
    .map((transfer, cost) => (transfer, cost))
    .sorted_by(
      ((transfer, cost)) => (
        -cost.total(),
        transfer.from_route[..],
        city.stops.all[transfer.exit_stop].code[..],
        transfer.to_route[..],
        city.stops.all[transfer.boarding_stop].code[..],
      )
    )
}
