// All that the command prints for random towns, against the slow model.
import random
import server/scenarios
import /src/limits { Limits }
import /src/main { csv_lines, csv_text, report_lines, with_rows }
import /src/model_output { Expected }
import /src/model_period { random_period }
import /src/random_town { Sample, random_town }
import /src/town { stop_rows }

fn with_town(sample: Sample, scene: fn()) {
  rows = stop_rows().map(row => "{row.stop_id},{row.stop_lat},{row.stop_lon},{row.district}")
  stops_file = csv_text("stop_id,stop_lat,stop_lon,district", rows)
  with_rows(stops_file, sample.arrivals, sample.taps, scene)
}

fn options_for(limits: Limits) -> Text {
  "--max-walk {limits.max_walk} --walk-speed {limits.walk_speed} --max-wait {limits.max_wait}"
    + " --margin {limits.margin} --patience {limits.patience} --max-ride {limits.max_ride}"
    + " --tap-slack {limits.tap_slack}"
}

fn expect_output(options: Str, top: Size, expected: Expected) {
  expect csv_lines("{options} --csv taps") == expected.tap_lines()
  expect csv_lines("{options} --csv districts") == expected.district_lines()
  expect csv_lines("{options} --csv transfers") == expected.transfer_lines()
  expect report_lines("{options} --top {top}") == expected.report_lines(top)
}

test "all that's printed for a random town matches the model" (seed: u32) with scenarios {
  var rng = random.new(seed)
  sample = random_town(edit rng)
  top = rng.below(12)
  expected = Expected(sample)
  with_town(sample, () => expect_output(options_for(sample.limits), top, expected))
}

test "a random period matches the model, and so do its estimates" (seed: u32) with scenarios {
  var rng = random.new(seed)
  sample = random_town(edit rng)
  period = random_period(edit rng, sample.taps.map(row => row.tap_time))
  top = rng.below(12)
  var expected = Expected(sample).in_period(period)
  with_town(sample, () => {
    options = "{options_for(sample.limits)} {period.options()}"
    expect_output(options, top, expected)
    expected.has_estimates = true
    expect_output("{options} --estimate", top, expected)
  })
}

test "--assume-home matches the model, with periods and estimates" (seed: u32) with scenarios {
  var rng = random.new(seed)
  sample = random_town(edit rng)
  period = random_period(edit rng, sample.taps.map(row => row.tap_time))
  top = rng.below(12)
  var expected = Expected(sample, assume_home_in: period).in_period(period)
  expected.has_estimates = true
  with_town(sample, () => {
    expect_output(
      "{options_for(sample.limits)} {period.options()} --assume-home --estimate",
      top,
      expected,
    )
  })
}

// Adds up the numbers of the rows that have the same names, which are their first cells.
fn added_up(lines: [Text], name_count: Size) -> Map<Text, Int> {
  var sums = Map<Text, Int>()
  for line in lines {
    cells = line.split(',').list()
    for column, cell in cells[name_count..] {
      number = cell.to_int() else panic("not a number: {cell}")
      sums.get_or_insert("{cells[..name_count]} {column}", 0) += number
    }
  }

  sums
}

const all_time_once = [
  "--dates 0000-01-01..2027-01-03",
  "--dates 2027-01-04 --hours 03:20-03:45",
  "--dates 2027-01-04 --hours 03:45-03:20",
  "--dates 2027-01-05..9999-12-31 --days tue",
  "--dates 2027-01-05..9999-12-31 --days wed,thu,fri,sat,sun,mon",
]

test "periods that cover all time once add up to the whole, row by row" (seed: u32) with scenarios {
  var rng = random.new(seed)
  sample = random_town(edit rng)
  with_town(sample, () => {
    options = "{options_for(sample.limits)} --zone America/Toronto --day-start 03:10"
    for (table, name_count) in [("districts", 2), ("transfers", 4)] {
      parts = all_time_once.flat_map(period => csv_lines("{options} {period} --csv {table}"))
      whole = csv_lines("{options} --csv {table}")
      expect added_up(parts, name_count) == added_up(whole, name_count)
    }

    rows = all_time_once.flat_map(period => csv_lines("{options} {period} --csv taps"))
    expect rows.sorted() == csv_lines("{options} --csv taps").sorted()
  })
}
