// Adds up the time that riders spend on each transfer.
import ./links { Link }
import ./network { Network }
import ./stops { StopId }

pub data Transfer { from_route: Text, exit: StopId, to_route: Text, boarding: StopId }

// `let_pass` counts the transfers on which the rider let at least one connection pass.
pub data Cost { count: Int = 0, walk: Duration = 0s, wait: Duration = 0s, let_pass: Int = 0 }

pub fn Cost.total(self) -> Duration { @walk + @wait }

pub fn Cost.add(edit self, other: Cost) {
  @count += other.count
  @walk += other.walk
  @wait += other.wait
  @let_pass += other.let_pass
}

pub type Costs { pub readonly by_transfer: Map<Transfer, Cost> = Map() }

pub fn Costs.new() -> Costs { Costs {} }

pub fn Costs.count(self) -> Int { @by_transfer.values().sum(cost => cost.count) }

pub fn Costs.add(edit self, city: Network, link: Link) {
  // Each transfer is counted once, and an errand or a stay adds nothing.
  claim if link is :transfer(_) {
    @count() == (old self).count() + 1
  } else {
    identical(self, old self)
  }

  :transfer(connection) = link else return
  transfer = Transfer {
    from_route: city.route(connection.exit),
    exit: city.arrival(connection.exit).stop,
    to_route: city.route(connection.boarding),
    boarding: city.arrival(connection.boarding).stop,
  }

  let_pass = if connection.passed.is_empty() { 0 } else { 1 }
  cost = Cost { count: 1, walk: connection.walk, wait: connection.wait, let_pass }
  @by_transfer.get_or_insert(transfer, Cost {}).add(cost)
}

// Those that cost all their riders the most time come first.
pub fn Costs.ranked(self, city: Network) -> List<(Transfer, Cost)> {
  @by_transfer
    .map((transfer, cost) => (transfer, cost))
    .sorted_by(
      ((transfer, cost)) => (
        -cost.total(),
        transfer.from_route[..],
        city.stops.all[transfer.exit].code[..],
        transfer.to_route[..],
        city.stops.all[transfer.boarding].code[..],
      )
    )
}
