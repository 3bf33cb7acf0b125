// The report and the CSV tables.
import server/scenarios { CommandResult, run_command, start_command }
import /src/main { csv_lines, report_lines, with_example, with_riders }

test "the example is reported" with scenarios {
  with_example(() => {
    expected = """
       5  cards
      13  taps
      12  rides
       9  journeys
       3  transfers
       1  errands: the rider turned back
       1  errands: the rider let a connection pass, and stayed on
       7  exits inferred
       1  exits unknown: the tap matches no recorded run
       4  exits unknown: the card has no later tap

      Journeys between districts
      From        To          Journeys  Taps
      Westside    Downtown           2     2
      Westside    Northfield         2     5
      Downtown    (unknown)          2     2
      Northfield  (unknown)          2     3
      (unknown)   (unknown)          1     1

      Transfers that cost riders the most time, in minutes
      Off                          On                           Transfers  Total  Mean walk  Mean wait  Let pass
      1 at Market Square [market]  2 at Station [station]               2     38        1.6       17.5         1
      2 at Station [station]       1 at Market Square [market]          1      6        1.6        4.5         0

      """
    expect run_command("stops arrivals taps") == CommandResult { stdout: expected }
  })
}

test "the rows past --top are added up in one" with scenarios {
  with_example(() => {
    lines = report_lines("--top 1")
    expect lines.has("Westside Downtown 2 2") and lines.has("(4 more) 7 11")
    expect lines.last() == "(1 more) 1 6 1.6 4.5 0"
    expect report_lines("--top 0").last() == "(2 more) 3 44 1.6 13.2 1"
  })
}

test "the totals are written as CSV" with scenarios {
  with_example(() => {
    expect run_command("stops arrivals taps --csv districts").stdout.lines() == [
      "from_district,to_district,journeys,taps",
      "Westside,Downtown,2,2",
      "Westside,Northfield,2,5",
      "Downtown,,2,2",
      "Northfield,,2,3",
      ",,1,1",
    ]
    expect run_command("stops arrivals taps --csv transfers").stdout.lines()[1..]
      == ["1,market,2,station,2,2295,192,2103,1", "2,station,1,market,1,365,96,269,0"]
  })
}

test "a district's name is quoted in CSV only where it has to be" with scenarios {
  cell = each(`"Mill, East"`, `"The ""Old"" Town"`, "=1+1")
  with_riders("stop_id,stop_lat,stop_lon,district\na,0,0,{cell}", [], ["ann: @8:00 a"], () => {
    expect csv_lines("--csv districts") == ["{cell},,1,1"]
  })
}

const expected_taps: [u8] = embed "../../example/inferred.csv"

test "every tap is written with its journey" with scenarios {
  with_example(() => {
    expect run_command("stops arrivals taps --csv taps").stdout.bytes == expected_taps
  })
}

test "a reader that goes away ends the tool with 141" with scenarios {
  with_example(() => {
    process = start_command("stops arrivals taps")
    process.close_output()
    expect process.wait_for_exit(1m) == 141
  })
}
