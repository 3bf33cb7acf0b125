// What the command should print for a random town, worked out from the slow model's journeys.
import time
import ./connections { Connection }
import ./exits { Reason }
import ./journeys { Leg }
import ./links { Sign }
import ./model {
  checked_network, model_cards, model_homes, model_journeys, tapped_run, tapped_stop,
}
import ./model_period { ModelPeriod }
import ./network { Call, Network }
import ./random_town { Sample }

pub type Expected {
  city: Network,
  journeys: List<(Text, List<Leg>)>,
  numbers: List<Int>,  // one for each of `journeys`
  outside_lines: List<Text> = [],
  assumes_home: Bool,
  pub has_estimates: Bool = false,
}

pub fn Expected.new(sample: Sample, assume_home_in: ModelPeriod? = none) -> Expected {
  city = checked_network(sample)
  var journeys = List<(Text, List<Leg>)>()
  for card, taps in model_cards(city, sample) {
    var own = model_journeys(city, sample.limits, taps)
    if assume_home_in is some(days) { own = model_homes(city, sample.limits, days, own) }
    for legs in own { journeys.push((card, legs)) }
  }

  Expected {
    city,
    numbers: List.filled_by(journeys.size, i => i + 1),
    journeys,
    assumes_home: assume_home_in is not none,
  }
}

pub fn Expected.in_period(self, period: ModelPeriod) -> Expected {
  if not period.is_set() { return self }

  var inside = Expected { city: @city, journeys: [], numbers: [], assumes_home: @assumes_home }
  var outside = List<List<Leg>>()
  for i, (card, legs) in @journeys {
    if period.has(legs[0].ride.taps[0].time) {
      inside.journeys.push((card, legs))
      inside.numbers.push(@numbers[i])
    } else {
      outside.push(legs)
    }
  }

  inside.outside_lines = [
    "{outside.size} journeys outside the period",
    "{outside.sum(legs => legs.sum(leg => leg.ride.taps.size))} taps outside the period",
  ]
  inside
}

fn Expected.legs(self) -> List<Leg> { @journeys.flat_map(((_, legs)) => legs) }

fn Expected.stop_code(self, call: Call) -> Text { @city.stops.all[@city.arrival(call).stop].code }

// The lines of `--csv taps`, below the header.
pub fn Expected.tap_lines(self) -> List<Text> {
  var lines = List<Text>()
  for journey, (card, legs) in @journeys {
    for ride, leg in legs {
      for tap in leg.ride.taps {
        run = if tapped_run(@city, tap) is some(id) { @city.runs[id].code[..] } else { "" }
        stop = if tapped_stop(@city, tap) is some(id) { @city.stops.all[id].code[..] } else { "" }
        outcome: Text = if leg.ride.taps.last() == tap { @outcome(leg) } else { ",,,repeat,,,," }
        start = "{tap.line},{card},{time.format(tap.time)}"
        lines.push("{start},{@numbers[journey]},{ride + 1},{run},{stop},{outcome}")
      }
    }
  }

  lines
}

fn Expected.outcome(self, leg: Leg) -> Text {
  exit = match leg.ride.exit {
    :at(call) => "{@stop_code(call)},{time.format(@city.arrival(call).time)},"
    :unknown(reason) => ",,{reason.name}"
  }

  match leg.then {
    :transfer(connection) => "{exit},transfer,,{@connection_cells(connection)}"
    :errand(connection, sign) => "{exit},errand,{sign.name},{@connection_cells(connection)}"
    :stay => "{exit},stay,,,,"
    :home => "{exit},home,,,,"
    :unknown => "{exit},unknown,,,,"
  }
}

fn Expected.connection_cells(self, connection: Connection) -> Text {
  runs = connection.passed.map(call => copy @city.runs[call.run].code).join(";")
  "{connection.walk.seconds()},{connection.wait.seconds()},{runs}"
}

// An unknown district is blank.
data DistrictRow { from: Text, to: Text, journeys: Int, taps: Int }

fn Expected.districts(self) -> List<DistrictRow> {
  by_ends = @journeys.group_by(((_, legs)) => {
    start = tapped_stop(@city, legs[0].ride.taps[0])
    end = legs[legs.size - 1].ride.exit.call().map(call => @city.arrival(call).stop)
    [start, end].map(stop => if stop is some(id) { copy @city.stops.all[id].district } else { "" })
  })

  rows = by_ends.map((ends, journeys) => DistrictRow {
    from: ends[0],
    to: ends[1],
    journeys: journeys.size,
    taps: journeys.sum(((_, legs)) => legs.sum(leg => leg.ride.taps.size)),
  })

  rows.sorted_by(row => (row.from == "" or row.to == "", -row.journeys, row.from[..], row.to[..]))
}

fn model_estimate(rows: [DistrictRow], row: DistrictRow) -> Int {
  known = rows.filter(each => each.from == row.from and each.to != "")
  if row.from == "" or known.is_empty() { return row.journeys }
  if row.to == "" { return 0 }

  unknown = rows.filter(each => each.from == row.from and each.to == "").sum(each => each.journeys)
  whole = known.sum(each => each.journeys)
  left_over = unknown - known.sum(each => unknown * each.journeys / whole)
  queue = known.sorted_by(each => (-(unknown * each.journeys % whole), -each.journeys, each.to[..]))
  row.journeys + unknown * row.journeys / whole + queue[..left_over].count(each => each == row)
}

// The last cell of the line for these rows, with the separator before it, if it was asked for.
fn Expected.estimate_cell(self, separator: Str, rows: [DistrictRow]) -> Text {
  if not @has_estimates { return "" }

  table = @districts()
  "{separator}{rows.sum(row => model_estimate(table, row))}"
}

// The lines of `--csv districts`, below the header.
pub fn Expected.district_lines(self) -> List<Text> {
  @districts()
    .map(row => "{row.from},{row.to},{row.journeys},{row.taps}" + @estimate_cell(",", [row]))
}

// Each transfer's two routes and stops, and the connections that riders made there.
fn Expected.transfers(self) -> List<(List<Text>, List<Connection>)> {
  var by_place = Map<List<Text>, List<Connection>>()
  for leg in @legs() {
    :transfer(made) = leg.then else continue
    place: List<Text> = [
      @city.route(made.exit),
      @stop_code(made.exit),
      @city.runs[made.pickup.run].route,
      @city.stops.all[made.pickup.stop].code,
    ]
    by_place.get_or_insert(place, []).push(made)
  }

  by_place.map((place, made) => (place, made)).sorted_by(((place, made)) => {
    (walk, wait, _) = sums(made)
    (-(walk + wait), copy place)
  })
}

// The seconds of walking and of waiting, and the number of riders who let a bus pass.
fn sums(made: [Connection]) -> (Int, Int, Int) {
  (
    made.sum(each => each.walk.seconds()),
    made.sum(each => each.wait.seconds()),
    made.count(each => each.passed.size > 0),
  )
}

// The lines of `--csv transfers`, below the header.
pub fn Expected.transfer_lines(self) -> List<Text> {
  @transfers().map(((place, made)) => {
    (walk, wait, let_pass) = sums(made)
    "{place.join(",")},{made.size},{walk + wait},{walk},{wait},{let_pass}"
  })
}

// The report's lines, without their padding.
pub fn Expected.report_lines(self, top: Size) -> List<Text> {
  [
    @summary(),
    ["", "Journeys between districts"],
    @district_table(top),
    ["", "Transfers that cost riders the most time, in minutes"],
    @transfer_table(top),
  ].flat_map(lines => lines)
}

fn Expected.summary(self) -> List<Text> {
  legs = @legs()
  var lines: List<Text> = [
    "{Set.of(@journeys.map(((card, _)) => card)).size} cards",
    "{legs.sum(leg => leg.ride.taps.size)} taps",
    "{legs.size} rides",
    "{@journeys.size} journeys",
    "{legs.size - @journeys.size} transfers",
  ]
  for sign in Sign.all {
    count = legs.count(leg => leg.then is :errand(_, seen) and seen == sign)
    if count > 0 { lines.push("{count} errands: {sign.meaning}") }
  }

  lines.push("{legs.count(leg => leg.ride.exit is :at(_))} exits inferred")
  if @assumes_home {
    lines.push("{legs.count(leg => leg.then is :home)} of those, assumed to lead home")
  }

  for reason in Reason.all {
    count = legs.count(leg => leg.ride.exit == :unknown(reason))
    if count > 0 { lines.push("{count} exits unknown: {reason.meaning}") }
  }

  lines + @outside_lines
}

fn Expected.district_table(self, top: Size) -> List<Text> {
  rows = @districts()
  if rows.is_empty() { return ["None"] }

  var lines: List<Text> = ["From To Journeys Taps"]
  if @has_estimates { lines[0].add(" Estimated") }

  for row in rows.first_items(top) {
    ends = [row.from[..], row.to[..]].map(name => if name == "" { "(unknown)" } else { name })
    lines.push("{ends.join(" ")} {row.journeys} {row.taps}" + @estimate_cell(" ", [row]))
  }

  if rows.size > top {
    rest = rows[top..]
    lines.push(
      "({rest.size} more) {rest.sum(row => row.journeys)} {rest.sum(row => row.taps)}"
        + @estimate_cell(" ", rest)
    )
  }

  lines
}

fn Expected.transfer_table(self, top: Size) -> List<Text> {
  rows = @transfers()
  if rows.is_empty() { return ["None"] }

  var lines: List<Text> = ["Off On Transfers Total Mean walk Mean wait Let pass"]
  for (place, made) in rows.first_items(top) {
    lines.push("{place[0]} at {place[1]} {place[2]} at {place[3]} {cost_cells(made)}")
  }

  if rows.size > top {
    rest = rows[top..].flat_map(((_, made)) => made)
    lines.push("({rows.size - top} more) {cost_cells(rest)}")
  }

  lines
}

fn cost_cells(made: [Connection]) -> Text {
  (walk, wait, let_pass) = sums(made)
  means = [walk, wait].map(seconds => (F64(seconds) / F64(made.size) / 60.0).to_fixed(1))
  "{made.size} {((walk + wait + 30) / 60).with_commas()} {means.join(" ")} {let_pass}"
}
