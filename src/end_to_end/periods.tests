// --dates, --days and --hours, by --zone and --day-start.
import server/scenarios { CommandResult, run_command, write_file }
import /src/main { csv_lines, example_taps, refused_option, report_lines, with_example, write_csv }

const in_toronto = "--zone America/Toronto"

test "a journey that begins in the period counts whole, with the errand that ends it"
    with scenarios {
  with_example(() => {
    expected = """
      4  cards
      7  taps
      6  rides
      4  journeys
      2  transfers
      1  errands: the rider turned back
      1  errands: the rider let a connection pass, and stayed on
      6  exits inferred
      5  journeys outside the period
      6  taps outside the period

      Journeys between districts
      From      To          Journeys  Taps
      Westside  Downtown           2     2
      Westside  Northfield         2     5

      Transfers that cost riders the most time, in minutes
      Off                          On                      Transfers  Total  Mean walk  Mean wait  Let pass
      1 at Market Square [market]  2 at Station [station]          2     38        1.6       17.5         1

      """
    expect run_command("stops arrivals taps {in_toronto} --hours 08:00-08:30")
      == CommandResult { stdout: expected }
  })
}

test "a period's taps keep their rows and their journeys' numbers" with scenarios {
  with_example(() => {
    expect csv_lines("{in_toronto} --hours 08:30-17:05 --dates 2027-01-04 --estimate --csv taps")
      == [
        "12,ann,2027-01-04T22:00:10.000Z,2,1,2s-1700,hospital,station,2027-01-04T22:12:00.000Z,,transfer,,96,269,",
        "14,ann,2027-01-04T22:18:05.000Z,2,2,1w-1711,market,,,last_tap,unknown,,,,",
        "8,cy,2027-01-04T13:32:05.000Z,6,1,1w-0825,market,,,last_tap,unknown,,,,",
        "10,di,2027-01-04T13:55:05.000Z,8,1,2n-0855,station,,,last_tap,unknown,,,,",
        "11,ed,2027-01-04T17:00:00.000Z,9,1,,,,,no_run,unknown,,,,",
      ]
  })
}

test "a period goes by the zone's clocks on the night that they go forward" with scenarios {
  with_example(() => {
    write_csv("arrivals", "run_id,route_id,stop_id,arrival_time", [
      "owl,1,elm,2027-03-14T06:30:00Z",
      "owl,1,market,2027-03-14T06:40:00Z",
    ])
    write_csv("taps", "card_id,tap_time,run_id,stop_id", [
      "sat0359,2027-03-13T08:59:59Z,,elm",
      "sat0400,2027-03-13T09:00:00Z,,elm",
      "sat0430,2027-03-13T09:30:00Z,,elm",
      "sat2159,2027-03-14T02:59:59Z,,elm",
      "sat2200,2027-03-14T03:00:00Z,,elm",
      "sun0130,2027-03-14T06:30:00Z,owl,elm",
      "sun0359,2027-03-14T07:59:59Z,,elm",
      "sun0400,2027-03-14T08:00:00Z,,elm",
      "mon2359,2027-03-16T03:59:59Z,,elm",
      "tue0000,2027-03-16T04:00:00Z,,elm",
    ])
    expect csv_lines("{in_toronto} --days sat --hours 22:00-04:30 --csv taps") == [
      "3,sat0400,2027-03-13T09:00:00.000Z,2,1,,elm,,,no_run,unknown,,,,",
      "6,sat2200,2027-03-14T03:00:00.000Z,5,1,,elm,,,no_run,unknown,,,,",
      "7,sun0130,2027-03-14T06:30:00.000Z,6,1,owl,elm,,,last_tap,unknown,,,,",
      "8,sun0359,2027-03-14T07:59:59.000Z,7,1,,elm,,,no_run,unknown,,,,",
    ]
    expect csv_lines("{in_toronto} --dates 2027-03-14..2027-03-15 --day-start 00:00 --csv taps")
      == [
        "7,sun0130,2027-03-14T06:30:00.000Z,6,1,owl,elm,,,last_tap,unknown,,,,",
        "8,sun0359,2027-03-14T07:59:59.000Z,7,1,,elm,,,no_run,unknown,,,,",
        "9,sun0400,2027-03-14T08:00:00.000Z,8,1,,elm,,,no_run,unknown,,,,",
        "10,mon2359,2027-03-16T03:59:59.000Z,9,1,,elm,,,no_run,unknown,,,,",
      ]
  })
}

test "a period can have no journeys, or all of them" with scenarios {
  with_example(() => {
    expected = """
       0  cards
       0  taps
       0  rides
       0  journeys
       0  transfers
       0  exits inferred
       9  journeys outside the period
      13  taps outside the period

      Journeys between districts
      None

      Transfers that cost riders the most time, in minutes
      None

      """
    expect run_command("stops arrivals taps {in_toronto} --days sat,sun --estimate")
      == CommandResult { stdout: expected }
    whole = report_lines("")
    outside: List<Text> = ["0 journeys outside the period", "0 taps outside the period"]
    expect report_lines("{in_toronto} --days mon") == whole[..10] + outside + whole[10..]
  })
}

test "each period's transfer time is rounded down as it's written" with scenarios {
  with_example(() => {
    write_csv("taps", "card_id,tap_time,run_id", [
      "ann,2027-01-04T13:00:10Z,1e-0800",
      "ann,2027-01-04T13:26:00.5Z,2n-0826",
      "bo,2027-01-04T13:05:10Z,1e-0800",
      "bo,2027-01-04T13:26:00.5Z,2n-0826",
    ])
    expect csv_lines("--csv transfers") == ["1,market,2,station,2,1921,192,1729,0"]
    expect csv_lines("--csv transfers --zone UTC --hours {each("00:00-13:05", "13:05-00:00")}")
      == ["1,market,2,station,1,960,96,864,0"]
  })
}

test "--zone and --day-start change nothing alone" with scenarios {
  with_example(() => {
    command = "stops arrivals taps {each("", "--csv taps")}"
    expect run_command("{command} {in_toronto} --day-start 12:00") == run_command(command)
  })
}

table BadPeriod | options: Str                                         | named: Str {
  dates_alone   | "--dates 2027-01-04"                                 | "--zone"
  days_alone    | "--days mon"                                         | "--zone"
  hours_alone   | "--hours 07:00-09:00"                                | "--zone"
  unknown_zone  | "--zone Mars/Olympus --days mon"                     | "--zone"
  unused_zone   | "--zone Mars/Olympus"                                | "--zone"
  unknown_day   | "--zone UTC --days mon,tues"                         | "--days"
  no_such_date  | "--zone UTC --dates 2027-02-29"                      | "--dates"
  backward      | "--zone UTC --dates 2027-01-05..2027-01-04"          | "--dates"
  no_such_hour  | "--zone UTC --hours 22:00-24:00"                     | "--hours"
  equal_ends    | "--zone UTC --hours 07:00-07:00"                     | "--hours"
  short_start   | "--day-start 4:00"                                   | "--day-start"
  both_peaks    | "--zone UTC --hours 07:00-09:00 --hours=16:00-18:00" | "--hours"
}

test "a period that's wrong is refused, with the option at fault" with scenarios {
  with_example(() => {
    for case in BadPeriod.all {
      expect refused_option("stops arrivals taps {case.options}") == case.named
    }
  })
}

test "no part of a period can be given twice, however it's written" with scenarios {
  (name, first, other) = each(
    ("--dates", "2027-01-04", "2027-01-05"),
    ("--days", "mon", "tue"),
    ("--hours", "07:00-09:00", "16:00-18:00"),
  )
  again = "{name}{each(" ", "=")}{each(first, other)}"
  with_example(() => {
    expect refused_option("{name} {first} stops arrivals taps --zone UTC {again}") == name
  })
}

test "a file that's named like an option isn't taken for one" with scenarios {
  with_example(() => {
    write_file("--days", example_taps)
    expect run_command("--zone UTC --days mon -- stops arrivals --days")
      == run_command("--zone UTC --days mon stops arrivals taps")
  })
}
