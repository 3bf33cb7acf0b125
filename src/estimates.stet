// Shares each district's journeys that have no destination among its known destinations.
import ./districts { Flow, Pair }

type Whole = Decimal(0)

pub data Estimate { pair: Pair, counted: Int, estimated: Int }

// Gives an estimate for each row. A tie goes to the earlier row, so they have to be in the order of
// `Flows.ranked`, which is by journeys and then by name.
pub fn estimate(rows: [(Pair, Flow)]) -> List<Estimate> {
  var by_origin = Map<Text?, List<Estimate>>()
  for origin, group in rows.group_by(row => copy row.0.from) {
    by_origin[origin] = share_out(group)
  }

  var estimates = List<Estimate>(), used = Map<Text?, Int>()
  for (pair, _) in rows {
    estimates.push(by_origin[pair.from][used.get(pair.from) else 0])
    used.increment(pair.from)
  }

  estimates
}

// Takes one origin's rows. Splitting all of its journeys among the known pairs gives each its own
// journeys exactly, plus its share of the rest.
fn share_out(rows: [(Pair, Flow)]) -> List<Estimate> {
  weights = rows.map(((pair, flow)) => if pair.is_known() { flow.journeys } else { 0 })
  shares = Whole.units(rows.sum(row => row.1.journeys)).split_by_weights(weights)
  List.filled_by(rows.size, i => {
    (pair, flow) = rows[i]
    estimated = if shares is some(split) { split[i].units } else { flow.journeys }
    Estimate { pair, counted: flow.journeys, estimated }
  })
}
