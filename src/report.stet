// The report for people to read.
import unicode
import ./districts { Flow, Flows }
import ./estimates { estimate }
import ./exits { Reason }
import ./links { Sign }
import ./network { Network }
import ./stops { StopId }
import ./totals { Totals }
import ./transfers { Cost, Costs }

// A table's row, before its numbers are written out.
data Row<T> { from: Text, to: Text, amount: T }

// Each table lists at most `top` rows, and then one row for all the rest.
pub data Layout { top: Size, has_period: Bool, has_estimates: Bool, assumes_home: Bool }

pub fn text(city: Network, totals: Totals, layout: Layout) -> Text {
  districts = district_table(totals.flows, layout)
  transfers = transfer_table(city, totals.costs, layout.top)
  [
    summary(totals, layout),
    "Journeys between districts\n{districts}",
    "Transfers that cost riders the most time, in minutes\n{transfers}",
  ].join("\n")
}

fn summary(totals: Totals, layout: Layout) -> Text {
  counts = totals.counts
  all = totals.flows.total()
  var rows: List<List<Text>> = [
    count_row(totals.cards, "cards"),
    count_row(all.taps, "taps"),
    count_row(counts.rides, "rides"),
    count_row(all.journeys, "journeys"),
    count_row(totals.costs.count(), "transfers"),
  ]
  for sign in Sign.all {
    if counts.errands.get(sign) is some(count) {
      rows.push(count_row(count, "errands: {sign.meaning}"))
    }
  }

  rows.push(count_row(counts.exits, "exits inferred"))
  if layout.assumes_home {
    rows.push(count_row(counts.home_exits, "of those, assumed to lead home"))
  }

  for reason in Reason.all {
    if counts.unknown_exits.get(reason) is some(count) {
      rows.push(count_row(count, "exits unknown: {reason.meaning}"))
    }
  }

  if layout.has_period {
    rows.push(count_row(totals.outside.journeys, "journeys outside the period"))
    rows.push(count_row(totals.outside.taps, "taps outside the period"))
  }

  unicode.format_table(rows, [:right])
}

fn count_row(count: Int, label: Str) -> List<Text> { [count.with_commas(), label] }

fn district_table(flows: Flows, layout: Layout) -> Text {
  rows = district_rows(flows, layout.top)
  if rows.is_empty() { return "None\n" }

  var cells: List<List<Text>> = [["From", "To", "Journeys", "Taps"]]
  cells.append(rows.map(row => flow_row(row.from, row.to, row.amount)))
  if layout.has_estimates {
    cells[0].push("Estimated")
    for i, journeys in estimate_column(flows, layout.top) {
      cells[i + 1].push(journeys.with_commas())
    }
  }

  unicode.format_table(cells, [:left, :left, :right, :right, :right])
}

fn district_rows(flows: Flows, top: Size) -> List<Row<Flow>> {
  claim result.size == min(flows.by_pair.size, top + 1)
  claim every i, (pair, flow) in flows.ranked().first_items(top) {
    result[i]
      == Row { from: pair.from else "(unknown)", to: pair.to else "(unknown)", amount: flow }
  }

  // However few rows are asked for, no journey or tap is left out.
  claim result.sum(row => row.amount.journeys) == flows.journey_count()
  claim result.sum(row => row.amount.taps) == flows.tap_count()

  ranked = flows.ranked()
  var rows = ranked.first_items(top).map(((pair, flow)) => Row {
    from: pair.from else "(unknown)",
    to: pair.to else "(unknown)",
    amount: flow,
  })

  if ranked.size > top {
    rest = ranked[top..]
    amount = Flow { journeys: rest.sum(row => row.1.journeys), taps: rest.sum(row => row.1.taps) }
    rows.push(Row { from: "({rest.size.with_commas()} more)", to: "", amount })
  }

  rows
}

// An estimate for each of `district_rows`.
fn estimate_column(flows: Flows, top: Size) -> List<Int> {
  spec all = estimate(flows.ranked())
  claim result.size == min(flows.by_pair.size, top + 1)
  claim every i, each in all.first_items(top) { result[i] == each.estimated }

  // However few rows are asked for, no estimate is left out.
  claim result.sum() == all.sum(each => each.estimated)

  estimates = estimate(flows.ranked())
  var column = estimates.first_items(top).map(each => each.estimated)
  if estimates.size > top { column.push(estimates[top..].sum(each => each.estimated)) }

  column
}

fn flow_row(from: Str, to: Str, flow: Flow) -> List<Text> {
  [from, to, flow.journeys.with_commas(), flow.taps.with_commas()]
}

fn transfer_table(city: Network, costs: Costs, top: Size) -> Text {
  rows = transfer_rows(city, costs, top)
  if rows.is_empty() { return "None\n" }

  var cells: List<List<Text>> = [
    ["Off", "On", "Transfers", "Total", "Mean walk", "Mean wait", "Let pass"],
  ]
  cells.append(rows.map(row => cost_row(row.from, row.to, row.amount)))
  unicode.format_table(cells, [:left, :left, :right, :right, :right, :right, :right])
}

fn transfer_rows(city: Network, costs: Costs, top: Size) -> List<Row<Cost>> {
  claim result.size == min(costs.by_transfer.size, top + 1)
  claim every i, (_, cost) in costs.ranked(city).first_items(top) { result[i].amount == cost }

  // However few rows are asked for, no transfer is left out.
  claim result.sum(row => row.amount.count) == costs.transfer_count()

  ranked = costs.ranked(city)
  var rows = ranked.first_items(top).map(((transfer, cost)) => Row {
    from: route_at(city, transfer.from_route, transfer.exit_stop),
    to: route_at(city, transfer.to_route, transfer.boarding_stop),
    amount: cost,
  })

  if ranked.size > top {
    rest = ranked[top..]
    var amount = Cost {}
    for i, (_, cost) in rest {
      invariant amount.count == rest[..i].sum(row => row.1.count)

      amount.add(cost)
    }

    rows.push(Row { from: "({rest.size.with_commas()} more)", to: "", amount })
  }

  rows
}

fn route_at(city: Network, route: Str, id: StopId) -> Text {
  stop = city.stops.all[id]
  if stop.name is some(name) { "{route} at {name} [{stop.code}]" } else { "{route} at {stop.code}" }
}

fn cost_row(off: Str, on: Str, cost: Cost) -> List<Text> {
  [
    off,
    on,
    cost.count.with_commas(),
    ((cost.total() + 30s) / 1m).with_commas(),
    minutes(cost.walk / cost.count),
    minutes(cost.wait / cost.count),
    cost.let_pass.with_commas(),
  ]
}

fn minutes(span: Duration) -> Text { (span.float_seconds() / 60.0).to_fixed(1) }
