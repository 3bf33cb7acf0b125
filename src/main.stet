// riders STOPS ARRIVALS TAPS
//
// Reads the three files, infers the journeys, and prints what they add up to.
import cli
import io
import system
import tzdata
import ./export
import ./geo { Meters }
import ./homes { AssumeHome }
import ./input { BadInput, read_network, read_taps }
import ./limits { Limits, MetersPerMinute, Slack, Span }
import ./network { Network }
import ./period { Calendar, ClockTime, Dates, Days, Hours, Period }
import ./report
import ./totals { Totals, add_up }

const usual = Limits {}

type Table = districts | transfers | taps

// Infers where bus riders got off, and the journeys that they made, from their boarding taps.
data Options {
  stops: cli.File,     // CSV with stop_id, stop_lat, stop_lon, district and perhaps stop_name
  arrivals: cli.File,  // CSV with run_id, route_id, stop_id and arrival_time
  taps: cli.File,      // CSV with card_id, tap_time, run_id and perhaps stop_id
  csv: Table?,         // print one whole table as CSV, in place of the report
  top: Size = 20,      // the most rows in each of the report's tables
  estimate: Bool,      // add a column to the district table, with unknown destinations shared out
  dates: Dates?,       // count journeys that begin on a date, or on those in 2027-01-04..2027-01-08
  days: Days?,         // count journeys that begin on these days, as in sat,sun
  hours: Hours?,       // count journeys that begin in these hours, as in 07:00-09:00
  assume_home: Bool,   // assume that a day's last ride goes back to where its first began
  zone: Text?,         // the time zone of a period and of --assume-home, as in America/Toronto
  // when a day begins, for --dates, --days and --assume-home
  day_start: ClockTime = ClockTime { minutes: 4 * 60 },
  max_walk: Meters = usual.max_walk,  // the longest walk from an exit, in a straight line
  walk_speed: MetersPerMinute = usual.walk_speed,  // meters a minute, in a straight line
  max_ride: Span = usual.max_ride,  // the longest time from a ride's last tap to its exit
  max_wait: Span = usual.max_wait,  // the longest wait that can be a transfer
  margin: Span = usual.margin,  // the time to spare that a rider needs to catch a bus
  patience: Span = usual.patience,  // how long a transfer can go on after a bus is let pass
  tap_slack: Slack = usual.tap_slack,  // how slow a fare box's clock may be, from 0s to 5m
}

Options is cli.Cli {
  stops as "STOPS",
  arrivals as "ARRIVALS",
  taps as "TAPS",
  csv as "--csv TABLE",
  top as "--top N",
  dates as "--dates DATES",
  days as "--days DAYS",
  hours as "--hours HOURS",
  zone as "--zone ZONE",
  day_start as "--day-start HH:MM",
  max_walk as "--max-walk METERS",
  walk_speed as "--walk-speed METERS",
  max_ride as "--max-ride TIME",
  max_wait as "--max-wait TIME",
  margin as "--margin TIME",
  patience as "--patience TIME",
  tap_slack as "--tap-slack TIME"
}

fn Options.limits(self) -> Limits {
  Limits {
    max_walk: @max_walk,
    walk_speed: @walk_speed,
    max_ride: @max_ride,
    max_wait: @max_wait,
    margin: @margin,
    patience: @patience,
    tap_slack: @tap_slack,
  }
}

fn Options.calendar(self) -> Calendar? {
  zone = tzdata.load(try @zone)
    else fail cli.invalid("riders", "--zone must be a time zone, such as America/Toronto")
  Calendar { zone, day_start: @day_start }
}

fn Options.has_period(self) -> Bool {
  @dates is not none or @days is not none or @hours is not none
}

fn Options.period(self, given: Calendar?) -> Period? {
  if not @has_period() { return none }

  calendar =
    given else fail cli.invalid("riders", "--zone is needed with --dates, --days or --hours")
  Period { calendar, dates: @dates, days: @days, hours: @hours }
}

fn Options.home_assumption(self, given: Calendar?) -> AssumeHome {
  if not @assume_home { return :no }

  :yes(given else fail cli.invalid("riders", "--zone is needed with --assume-home"))
}

fn Options.layout(self) -> report.Layout {
  report.Layout {
    top: @top,
    has_period: @has_period(),
    has_estimates: @estimate,
    assumes_home: @assume_home,
  }
}

// std/cli keeps a repeated option's last value, which would drop part of a period. It can only
// refuse repeats of every option, and its help says that a List can be repeated.
fn check_period_given_once() {
  args = Env.args()
  before_operands = args[..args.find_where(arg => arg == "--") else args.size]
  for name in ["--dates", "--days", "--hours"] {
    if before_operands.count(arg => arg == name or arg.starts_with("{name}=")) > 1 {
      fail cli.invalid("riders", "{system.unquoted_line(name)} was given twice")
    }
  }
}

type OutputLost { reason: Text }

fn run(options: Options, period: Period?, assume_home: AssumeHome) {
  city = read_network(options.stops.path(), options.arrivals.path())
  limits = options.limits()
  cards = read_taps(city, limits.tap_slack, options.taps.path())
  io.with_stdout(add => if options.csv is some(:taps) {
    export.each_tap(city, limits, assume_home, cards, period, add)
  } else {
    add(totals_text(city, add_up(city, limits, assume_home, cards, period), options))
  }) catch e {
    fail OutputLost { reason: "{e}" }
  }
}

fn totals_text(city: Network, totals: Totals, options: Options) -> Text {
  match options.csv {
    none => report.text(city, totals, options.layout())
    some(:districts) => export.districts(totals.flows, has_estimates: options.estimate)
    some(:transfers) => export.transfers(city, totals.costs)
    some(:taps) => panic("the taps are written without being added up")
  }
}

// Prints the message on standard error, with any control characters escaped, and returns the code.
fn report_error(exit_code: u8, message: Str) -> u8 {
  io.report(exit_code, "riders: {system.unquoted_line(message)}")
}

fn main() -> u8 {
  options = cli.read<Options>("riders") catch e { return cli.report(e) }
  check_period_given_once() catch e { return cli.report(e) }
  calendar = options.calendar() catch e { return cli.report(e) }
  period = options.period(calendar) catch e { return cli.report(e) }
  assume_home = options.home_assumption(calendar) catch e { return cli.report(e) }
  run(options, period, assume_home) catch failure {
    return match failure {
      BadInput(bad) => report_error(1, "{bad.file}: {bad.message}")
      io.Error(reason) => report_error(2, "{reason}")
      OutputLost(lost) => report_error(3, "the output is incomplete: {lost.reason}")
    }
  }

  0
}
