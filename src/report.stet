// The report for people to read.
import unicode
import ./exits { Reason }
import ./links { Sign }
import ./totals { Totals }

pub fn summary(totals: Totals) -> Text {
  counts = totals.counts
  all = totals.flows.total()
  var rows: List<List<Text>> = [
    count_row(totals.cards, "cards"),
    count_row(all.taps, "taps"),
    count_row(counts.rides, "rides"),
    count_row(all.journeys, "journeys"),
    count_row(totals.costs.count(), "transfers"),
  ]
  for sign in Sign.all {
    if counts.errands.get(sign) is some(count) {
      rows.push(count_row(count, "errands: {sign.meaning}"))
    }
  }

  rows.push(count_row(counts.exits, "exits inferred"))
  for reason in Reason.all {
    if counts.unknown_exits.get(reason) is some(count) {
      rows.push(count_row(count, "exits unknown: {reason.meaning}"))
    }
  }

  unicode.format_table(rows, [:right])
}

fn count_row(count: Int, label: Str) -> List<Text> { [count.with_commas(), label] }
