// The files that the command reads, and those that it refuses.
import server/scenarios { run_command, write_file }
import /src/main { example_arrivals, example_stops, example_taps, with_example }

test "a file from a spreadsheet is read, with its columns in any order" with scenarios {
  with_example(() => {
    write_file(
      "sheet",
      "\u{feff}fare,run_id, stop_id,tap_time,card_id\r\n2,, elm,2027-01-04 13:00:00Z,\"a,b\"\r\n\r\n",
    )
    expect run_command("stops arrivals sheet").stdout.contains("1  journeys\n")
  })
}

test "a file with only a header has no taps" with scenarios {
  with_example(() => {
    write_file("empty", "card_id,tap_time,run_id\n")
    expect run_command("stops arrivals empty").stdout.contains("0  journeys\n")
  })
}

test "the ends of the calendar and of each limit are handled" with scenarios {
  with_example(() => {
    (first, last) = ("0000-01-01T00:00:00Z", "9999-12-31T23:59:59Z")
    write_file(
      "runs",
      "run_id,route_id,stop_id,arrival_time\na,1,elm,{first}\na,1,market,0000-01-01T00:10:00Z\nb,2,station,{last}\n",
    )
    write_file("far", "card_id,tap_time,run_id\nann,{last},b\nann,{first},a\n")
    limits = "--max-walk 13000000 --walk-speed {Int.max_value()} --max-wait 100000000h"
    result = run_command("stops runs far --csv taps {limits} --max-ride 100000000h")
    expect result.exit_code == 0
      and result.stdout.contains(",market,0000-01-01T00:10:00.000Z,,transfer,")
  })
}

// Runs the example with one of its files replaced, and returns the complaint.
fn refused_file(file: Str, contents: [u8]) -> Text {
  write_file("bad", contents)
  result = run_command("stops arrivals taps".replace(file, "bad"))
  expect result.exit_code == 1 and result.stdout == ""
  result.stderr.trim_prefix("riders: bad: ").trim_end()
}

test "a bad stop is refused with its line" with scenarios {
  with_example(() => {
    header = "stop_id,stop_lat,stop_lon,district\n"
    expect refused_file("stops", "{header}a,0,0,X\na,1,1,X\n") == "line 3: stop a is listed twice"
    expect refused_file("stops", "{header}a,91,0,X\n") == "line 2: stop_lat must be from -90 to 90"
    expect refused_file("stops", "{header}a,0,NaN,X\n")
      == "line 2: stop_lon must be from -180 to 180"
    expect refused_file("stops", "{header}a,0,0,\n") == "line 2: district can't be blank"
  })
}

test "a bad arrival is refused with its line" with scenarios {
  with_example(() => {
    start = "run_id,route_id,stop_id,arrival_time\nr,1,elm,2027-01-04T08:00:00Z\n"
    expect refused_file("arrivals", "{start}r,1,oak,2027-01-04T08:05:00Z\n")
      == "line 3: stop oak isn't in the list of stops"
    expect refused_file("arrivals", "{start}r,2,mill,2027-01-04T08:05:00Z\n")
      == "line 3: run r is on both route 1 and route 2"

    next_month = "r,1,mill,2027-01-04T08:05:00Z\nr,2,market,2027-02-04T08:00:00Z\n"
    expect refused_file("arrivals", "{start}{next_month}")
      == "line 4: run r is on both route 1 and route 2"
  })
}

test "a tap that can't be read is refused, and not left out" with scenarios {
  with_example(() => {
    header = "card_id,tap_time,run_id\n"
    expect refused_file("taps", "{header}a,2027-01-04T08:00:00,r\n")
      == "line 2: tap_time must be a date and time, such as 2026-01-02T03:04:05Z"
    expect refused_file("taps", "{header},2027-01-04T08:00:00Z,r\n")
      == "line 2: card_id can't be blank"
    expect refused_file("taps", "{header}a,2027-01-04T08:00:00Z\n")
      == "line 2: a row has a different number of cells than the header"
    expect refused_file("taps", "{header}a,2027-01-04T08:00:00Z,\"r\n")
      == "line 2: a quote isn't closed"
    expect refused_file("taps", "a,2027-01-04T08:00:00Z,r\n") == "there's no column named card_id"
    expect refused_file("taps", "") == "there's no header"
  })
}

type Input = stops | arrivals | taps

// Changes one byte of an input, or cuts the input off there.
test "damaged input is either refused with a reason or counted" (
  input: Input,
  position: u16,
  new_byte: u8?,
) with scenarios {
  var damaged = copy match input {
    :stops => example_stops
    :arrivals => example_arrivals
    :taps => example_taps
  }

  index = Int(position) % damaged.size
  if new_byte is some(byte) { damaged[index] = byte } else { damaged.truncate(index) }
  with_example(() => {
    write_file(input.name, damaged)
    result = run_command("stops arrivals taps --csv taps")
    if result.exit_code == 0 {
      rows = (if input is :taps { damaged[..] } else { example_taps }).split('\n')
        .filter(line => not line.is_empty() and line != "\r")
      expect result.stdout.lines().size == rows.size and result.stderr == ""
    } else {
      expect result.exit_code == 1 and result.stdout == "" and result.stderr.starts_with("riders: ")
    }
  })
}
