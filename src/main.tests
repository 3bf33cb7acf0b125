// Helpers that run the real main on a simulated machine. The tests that use them are in
// end_to_end/, with a file for each subject.
import time
import server/scenarios { run_command, write_file }
import ./network { ArrivalRow }
import ./taps { TapRow }
import ./town { arrival_rows, tap_rows }

pub const example_stops: [u8] = embed "../example/stops.csv"
pub const example_arrivals: [u8] = embed "../example/arrivals.csv"
pub const example_taps: [u8] = embed "../example/taps.csv"

// Plays a scene on a machine that has the files "stops", "arrivals" and "taps".
fn with_files(stops_file: [u8], arrivals_file: [u8], taps_file: [u8], scene: fn()) {
  scenarios.run(main, autostart: false, () => {
    write_file("stops", stops_file)
    write_file("arrivals", arrivals_file)
    write_file("taps", taps_file)
    scene()
  })
}

pub fn with_example(scene: fn()) {
  with_files(example_stops, example_arrivals, example_taps, scene)
}

pub fn with_rows(stops_file: Str, arrivals: [ArrivalRow], taps: [TapRow], scene: fn()) {
  arrivals_file = csv_text("run_id,route_id,stop_id,arrival_time", arrivals.map(row => {
    "{row.run_id},{row.route_id},{row.stop_id},{time.format(row.arrival_time)}"
  }))

  taps_file = csv_text("card_id,tap_time,run_id,stop_id", taps.map(row => {
    "{row.card_id},{time.format(row.tap_time)},{row.run_id else ""},{row.stop_id else ""}"
  }))

  with_files(stops_file, arrivals_file, taps_file, scene)
}

// The runs and riders are in the notation of town.tests.
pub fn with_riders(stops_file: Str, runs: [Str], riders: [Str], scene: fn()) {
  arrivals = runs.flat_map(run => arrival_rows(run))
  with_rows(stops_file, arrivals, riders.flat_map(rider => tap_rows(rider)), scene)
}

pub fn csv_text(header: Str, rows: [Text]) -> Text { "{header}\n{rows.join("\n")}\n" }

pub fn write_csv(file: Str, header: Str, rows: [Text]) { write_file(file, csv_text(header, rows)) }

// Runs a command line that has to be refused, and returns the option that the message blames.
pub fn refused_option(arguments: Str) -> Text {
  result = run_command(arguments)
  expect result.exit_code == 2 and result.stdout == ""
  message = result.stderr.strip_prefix("riders: ") else panic("not a refusal: {result.stderr}")
  message.cut(' ').0.trim_suffix(":")
}

// The report's lines, without their padding.
pub fn report_lines(options: Str) -> List<Text> {
  output = run_command("stops arrivals taps {options}").stdout
  output.lines().map(line => line.words().list().join(" "))
}

// The lines below the header.
pub fn csv_lines(options: Str) -> List<Text> {
  result = run_command("stops arrivals taps {options}")
  expect result.exit_code == 0 and result.stderr == ""
  result.stdout.lines()[1..].map(line => copy line)
}
