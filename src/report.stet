// The report for people to read.
import unicode
import ./districts { Flow, Flows }
import ./exits { Reason }
import ./links { Sign }
import ./network { Network }
import ./stops { StopId }
import ./totals { Totals }
import ./transfers { Cost, Costs }

// Each table lists at most `top` rows, and then one row for all the rest.
pub fn text(city: Network, totals: Totals, top: Size) -> Text {
  [
    summary(totals),
    "Journeys between districts\n{district_table(totals.flows, top)}",
    "Transfers that cost riders the most time, in minutes\n{transfer_table(city, totals.costs, top)}",
  ].join("\n")
}

fn summary(totals: Totals) -> Text {
  counts = totals.counts
  all = totals.flows.total()
  var rows: List<List<Text>> = [
    count_row(totals.cards, "cards"),
    count_row(all.taps, "taps"),
    count_row(counts.rides, "rides"),
    count_row(all.journeys, "journeys"),
    count_row(totals.costs.count(), "transfers"),
  ]
  for sign in Sign.all {
    if counts.errands.get(sign) is some(count) {
      rows.push(count_row(count, "errands: {sign.meaning}"))
    }
  }

  rows.push(count_row(counts.exits, "exits inferred"))
  for reason in Reason.all {
    if counts.unknown_exits.get(reason) is some(count) {
      rows.push(count_row(count, "exits unknown: {reason.meaning}"))
    }
  }

  unicode.format_table(rows, [:right])
}

fn count_row(count: Int, label: Str) -> List<Text> { [count.with_commas(), label] }

fn district_table(flows: Flows, top: Size) -> Text {
  ranked = flows.ranked()
  if ranked.is_empty() { return "None\n" }

  var rows: List<List<Text>> = [["From", "To", "Journeys", "Taps"]]
  for (pair, flow) in ranked.first_items(top) {
    rows.push(flow_row(pair.from else "(unknown)", pair.to else "(unknown)", flow))
  }

  if ranked.size > top {
    rest = ranked[top..].map(((_, flow)) => flow)
    total = Flow { journeys: rest.sum(flow => flow.journeys), taps: rest.sum(flow => flow.taps) }
    rows.push(flow_row("({rest.size.with_commas()} more)", "", total))
  }

  unicode.format_table(rows, [:left, :left, :right, :right])
}

fn flow_row(from: Str, to: Str, flow: Flow) -> List<Text> {
  [from, to, flow.journeys.with_commas(), flow.taps.with_commas()]
}

fn transfer_table(city: Network, costs: Costs, top: Size) -> Text {
  ranked = costs.ranked(city)
  if ranked.is_empty() { return "None\n" }

  var rows: List<List<Text>> = [
    ["Off", "On", "Transfers", "Total", "Mean walk", "Mean wait", "Let pass"],
  ]
  for (transfer, cost) in ranked.first_items(top) {
    off = route_at(city, transfer.from_route, transfer.exit)
    rows.push(cost_row(off, route_at(city, transfer.to_route, transfer.boarding), cost))
  }

  if ranked.size > top {
    var rest = Cost {}
    for (_, cost) in ranked[top..] { rest.add(cost) }
    rows.push(cost_row("({(ranked.size - top).with_commas()} more)", "", rest))
  }

  unicode.format_table(rows, [:left, :left, :right, :right, :right, :right, :right])
}

fn route_at(city: Network, route: Str, id: StopId) -> Text {
  stop = city.stops.all[id]
  if stop.name is some(name) { "{route} at {name} [{stop.code}]" } else { "{route} at {stop.code}" }
}

fn cost_row(off: Str, on: Str, cost: Cost) -> List<Text> {
  [
    off,
    on,
    cost.count.with_commas(),
    ((cost.total() + 30s) / 1m).with_commas(),
    minutes(cost.walk / cost.count),
    minutes(cost.wait / cost.count),
    cost.let_pass.with_commas(),
  ]
}

fn minutes(span: Duration) -> Text { (span.float_seconds() / 60.0).to_fixed(1) }
