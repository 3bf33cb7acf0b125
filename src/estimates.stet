// Shares each district's journeys that have no destination among its known destinations.
import ./districts { Flow, Pair }

type Whole = Decimal(0)

pub data Estimate { pair: Pair, counted: Int, estimated: Int }

spec fn leaving(rows: [(Pair, Flow)], origin: Text?) -> [(Pair, Flow)] {
  rows.filter(row => row.0.from == origin)
}

// README.md's rule for one of an origin's rows, apart from which way its share is rounded.
spec fn is_fair(rows: [(Pair, Flow)], each: Estimate) -> Bool {
  known = rows.sum(row => if row.0.to is none { 0 } else { row.1.journeys })
  unknown = rows.sum(row => row.1.journeys) - known
  if each.pair.from is none or known == 0 { return each.estimated == each.counted }
  if each.pair.to is none { return each.estimated == 0 }

  // The exact share is `unknown * each.counted / known`.
  got = each.estimated - each.counted
  got >= 0 and (got - 1) * known < unknown * each.counted < (got + 1) * known
}

spec fn are_for(estimates: [Estimate], rows: [(Pair, Flow)]) -> Bool {
  estimates.size == rows.size and every i, each in estimates {
    each.pair == rows[i].0 and each.counted == rows[i].1.journeys
  }
}

// Whether these are right for one origin's rows.
spec fn is_shared_out(estimates: [Estimate], rows: [(Pair, Flow)]) -> Bool {
  are_for(estimates, rows)
    and estimates.sum(each => each.estimated) == rows.sum(row => row.1.journeys)
    and every each in estimates { is_fair(rows, each) }
}

// Gives an estimate for each row. A tie goes to the earlier row, so they have to be in the order of
// `Flows.ranked`, which is by journeys and then by name.
pub fn estimate(rows: [(Pair, Flow)]) -> List<Estimate> {
  require every row in rows { row.1.journeys > 0 }
  claim are_for(result, rows)
  claim every each in result { is_fair(leaving(rows, each.pair.from), each) }

  // No journey is made or lost, or moved to another origin.
  claim every origin: Text? {
    result.filter(each => each.pair.from == origin).sum(each => each.estimated)
      == leaving(rows, origin).sum(row => row.1.journeys)
  }

  var by_origin = Map<Text?, List<Estimate>>()
  for origin, group in rows.group_by(row => copy row.0.from) {
    invariant every done, shared in by_origin { is_shared_out(shared, leaving(rows, done)) }

    by_origin[origin] = share_out(group)
  }

  var estimates = List<Estimate>(), used = Map<Text?, Int>()
  for i, (pair, _) in rows {
    invariant are_for(estimates, rows[..i])
    invariant every each in estimates { is_fair(leaving(rows, each.pair.from), each) }
    invariant every origin: Text? { (used.get(origin) else 0) == leaving(rows[..i], origin).size }
    invariant every origin, shared in by_origin {
      estimates.filter(each => each.pair.from == origin).sum(each => each.estimated)
        == shared.first_items(used.get(origin) else 0).sum(each => each.estimated)
    }

    prove identical(
      leaving(rows, pair.from),
      leaving(rows[..i], pair.from) + [rows[i]] + leaving(rows[i + 1..], pair.from),
    )
    estimates.push(by_origin[pair.from][used.get(pair.from) else 0])
    used.increment(pair.from)
  }

  prove every origin: Text? {
    if not by_origin.has(origin) {
      leaving(rows, origin).size == 0
        and estimates.filter(each => each.pair.from == origin).size == 0
    }
  }

  prove every origin, shared in by_origin {
    estimates.filter(each => each.pair.from == origin).sum(each => each.estimated)
      == shared.sum(each => each.estimated)
  }

  estimates
}

// Takes one origin's rows. Splitting all of its journeys among the known pairs gives each its own
// journeys exactly, plus its share of the rest.
fn share_out(rows: [(Pair, Flow)]) -> List<Estimate> {
  require every row in rows { row.1.journeys > 0 and row.0.from == rows[0].0.from }
  claim is_shared_out(result, rows)

  weights = rows.map(((pair, flow)) => if pair.is_known() { flow.journeys } else { 0 })
  shares = Whole.units(rows.sum(row => row.1.journeys)).split_by_weights(weights)
  List.filled_by(rows.size, i => {
    (pair, flow) = rows[i]
    estimated = if shares is some(split) { split[i].units } else { flow.journeys }
    Estimate { pair, counted: flow.journeys, estimated }
  })
}
