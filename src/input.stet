// Reads the authority's three CSV files, a row at a time.
import csv
import io
import ./limits { Slack }
import ./network { ArrivalRow, Builder, Network }
import ./stops { StopRow, Stops }
import ./taps { Cards, TapRow }

// A row that can't be used stops the run, since totals that left it out would look complete.
pub data BadInput { file: Text, message: Text }

pub fn read_network(stops_file: Path, arrivals_file: Path) -> Network {
  var stops = Stops()
  each_row<StopRow>(stops_file, ["stop_name"], (row, _) => stops.add(row))

  var builder = Builder(stops)
  each_row<ArrivalRow>(arrivals_file, [], (row, _) => builder.add(row))
  builder.finish()
}

pub fn read_taps(city: Network, slack: Slack, file: Path) -> Cards {
  var cards = Cards()
  each_row<TapRow>(file, ["stop_id"], (row, line) => cards.add(city, slack, row, line))
  cards
}

// Passes on each row and its line number.
fn each_row<T: csv.Csv + Owned, E: Shown>(
  file: Path,
  optional_columns: [Str],
  handle: fn(T, Int) fails E,
) {
  input = io.reader(file)
  name = copy input.name
  options = csv.RecordOptions { allow_missing: optional_columns, trim_cells: true }
  var rows = csv.named_line_reader(',')
  input.each_line(f: line => match rows.add_line(line) {
    :invalid(kind) => fail bad_line(name, rows.error_line(), "{kind.message()}")
    :need_input => if missing_column<T>(rows.names, optional_columns) is some(column) {
      fail BadInput { file: name, message: "there's no column named {column}" }
    }
    :row => {
      row = rows.decode<T>(options) catch e {
        fail bad_line(name, e.line, "{e.column} {e.message}")
      }

      handle(row, rows.line) catch e { fail bad_line(name, rows.line, "{e}") }
    }
  })

  if rows.end() is :invalid(kind) { fail bad_line(name, rows.error_line(), "{kind.message()}") }
  if rows.names.is_empty() { fail BadInput { file: name, message: "there's no header" } }
}

// The header is empty until it has been read.
fn missing_column<T: csv.Csv>(header: [Text], optional_columns: [Str]) -> Text? {
  if header.is_empty() { return none }

  csv.column_names<T>().first_where(column => {
    not optional_columns.has(column) and not header.any(name => name.trim() == column)
  })
}

fn bad_line(file: Str, line: Int, message: Str) -> BadInput {
  BadInput { file, message: "line {line}: {message}" }
}
