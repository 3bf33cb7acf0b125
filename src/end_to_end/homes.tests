// --assume-home, which gives a day's last ride an exit.
import server/scenarios { CommandResult, run_command }
import /src/main { csv_lines, refused_option, report_lines, with_example, with_riders, write_csv }
import ./places { branches, fork_stops, line_stops }

const commute_stops = """
  stop_id,stop_lat,stop_lon,district
  elm,45.5000,-73.6400,Westside
  oak,45.5000,-73.6350,Oakwood
  mill,45.5000,-73.6200,Millbank
  market,45.5000,-73.6000,Downtown
  station,45.5010,-73.6000,Downtown
  college,45.5200,-73.6000,Northfield
  hospital,45.5350,-73.6000,Northfield
  """

// The ids have Toronto's times, which are five hours behind the arrivals' UTC.
const commute_runs = [
  "1e-mon-0800 1 elm@13:00 oak@13:02 mill@13:05 market@13:10",
  "2n-mon-0816 2 station@13:16 college@13:23 hospital@13:28",
  "1w-mon-1200 1 market@17:00 mill@17:05 oak@17:08 elm@17:10",
  "2s-mon-1700 2 hospital@22:00 college@22:05 station@22:12",
  "1w-mon-1718 1 market@22:18 mill@22:23 oak@22:26 elm@22:28",
  "2n-mon-1730 2 station@22:30 college@22:37 hospital@22:42",
  "1e-mon-1900 1 elm@24:00 oak@24:02 mill@24:05 market@24:10",
  "1w-tue-0100 1 market@30:00 mill@30:05 oak@30:08 elm@30:10",
  "1e-tue-0800 1 elm@37:00 oak@37:02 mill@37:05 market@37:10",
  "2s-tue-0800 2 hospital@37:00 college@37:05 station@37:12",
  "2n-tue-1730 2 station@46:30 college@46:37 hospital@46:42",
]

const one_day = [
  "ann: 1e-mon-0800@13:00:10, 2n-mon-0816@13:16:10, 2s-mon-1700@22:00:10, 1w-mon-1718@22:18:10",
  "bo: 1e-mon-0800@13:05:10, 1w-mon-1718@22:18:10, 1w-mon-1718@22:18:14",
  "cy: 1w-mon-1718@22:18:10",
  "di: 1e-mon-0800@13:00:10, 2n-mon-1730@22:30:10",
  "ed: 1e-mon-0800@13:05:10, 1w-mon-1718@22:18:10",
]

const assume_home = "--assume-home --zone America/Toronto"

test "the report counts the exits that are assumed to lead home" with scenarios {
  with_riders(commute_stops, commute_runs, one_day, () => {
    expected = """
       5  cards
      12  taps
      11  rides
       9  journeys
       2  transfers
       9  exits inferred
       3  of those, assumed to lead home
       2  exits unknown: the card has no later tap

      Journeys between districts
      From        To          Journeys  Taps
      Downtown    Millbank           2     3
      Millbank    Downtown           2     2
      Northfield  Westside           1     2
      Westside    Downtown           1     1
      Westside    Northfield         1     2
      Downtown    (unknown)          2     2

      Transfers that cost riders the most time, in minutes
      Off           On            Transfers  Total  Mean walk  Mean wait  Let pass
      1 at market   2 at station          1      6        1.6        4.6         0
      2 at station  1 at market           1      6        1.6        4.6         0

      """
    expect run_command("stops arrivals taps {assume_home}") == CommandResult { stdout: expected }
    expect report_lines("{assume_home} --hours 07:00-09:00")[5..7]
      == ["5 exits inferred", "0 of those, assumed to lead home"]
  })
}

test "an exit for home is written on its ride's last tap" with scenarios {
  with_riders(commute_stops, commute_runs, one_day, () => {
    expect csv_lines("{assume_home} --csv taps") == [
      "2,ann,2027-01-04T13:00:10.000Z,1,1,1e-mon-0800,elm,market,2027-01-04T13:10:00.000Z,,transfer,,96,274,",
      "3,ann,2027-01-04T13:16:10.000Z,1,2,2n-mon-0816,station,hospital,2027-01-04T13:28:00.000Z,,stay,,,,",
      "4,ann,2027-01-04T22:00:10.000Z,2,1,2s-mon-1700,hospital,station,2027-01-04T22:12:00.000Z,,transfer,,96,274,",
      "5,ann,2027-01-04T22:18:10.000Z,2,2,1w-mon-1718,market,elm,2027-01-04T22:28:00.000Z,,home,,,,",
      "6,bo,2027-01-04T13:05:10.000Z,3,1,1e-mon-0800,mill,market,2027-01-04T13:10:00.000Z,,stay,,,,",
      "7,bo,2027-01-04T22:18:10.000Z,4,1,1w-mon-1718,market,,,,repeat,,,,",
      "8,bo,2027-01-04T22:18:14.000Z,4,1,1w-mon-1718,market,mill,2027-01-04T22:23:00.000Z,,home,,,,",
      "9,cy,2027-01-04T22:18:10.000Z,5,1,1w-mon-1718,market,,,last_tap,unknown,,,,",
      "10,di,2027-01-04T13:00:10.000Z,6,1,1e-mon-0800,elm,market,2027-01-04T13:10:00.000Z,,stay,,,,",
      "11,di,2027-01-04T22:30:10.000Z,7,1,2n-mon-1730,station,,,last_tap,unknown,,,,",
      "12,ed,2027-01-04T13:05:10.000Z,8,1,1e-mon-0800,mill,market,2027-01-04T13:10:00.000Z,,stay,,,,",
      "13,ed,2027-01-04T22:18:10.000Z,9,1,1w-mon-1718,market,mill,2027-01-04T22:23:00.000Z,,home,,,,",
    ]
  })
}

test "an exit for home is a destination in periods and estimates" with scenarios {
  with_riders(commute_stops, commute_runs, one_day, () => {
    expect csv_lines("{assume_home} --hours 16:00-19:00 --estimate --csv districts")
      == ["Downtown,Millbank,2,3,4", "Northfield,Westside,1,2,1", "Downtown,,2,2,0"]
  })
}

test "each day has its own home, and a known exit is kept" with scenarios {
  riders = [
    "fay: 1e-mon-0800@13:00:10, 1w-mon-1718@22:18:10, 1e-tue-0800@37:05:10",
    "gus: 1e-mon-0800@13:00:10, 1w-mon-1718@22:18:10, 2s-tue-0800@37:00:10, 2n-tue-1730@46:30:10",
    "hal: 1e-mon-0800@13:00:10, 1w-mon-1200@17:00:10, 2s-mon-1700@22:00:10",
  ]
  with_riders(commute_stops, commute_runs, riders, () => {
    expect csv_lines("{assume_home} --csv taps") == [
      "2,fay,2027-01-04T13:00:10.000Z,1,1,1e-mon-0800,elm,market,2027-01-04T13:10:00.000Z,,stay,,,,",
      "3,fay,2027-01-04T22:18:10.000Z,2,1,1w-mon-1718,market,mill,2027-01-04T22:23:00.000Z,,stay,,,,",
      "4,fay,2027-01-05T13:05:10.000Z,3,1,1e-tue-0800,mill,,,last_tap,unknown,,,,",
      "5,gus,2027-01-04T13:00:10.000Z,4,1,1e-mon-0800,elm,market,2027-01-04T13:10:00.000Z,,stay,,,,",
      "6,gus,2027-01-04T22:18:10.000Z,5,1,1w-mon-1718,market,elm,2027-01-04T22:28:00.000Z,,home,,,,",
      "7,gus,2027-01-05T13:00:10.000Z,6,1,2s-tue-0800,hospital,station,2027-01-05T13:12:00.000Z,,stay,,,,",
      "8,gus,2027-01-05T22:30:10.000Z,7,1,2n-tue-1730,station,hospital,2027-01-05T22:42:00.000Z,,home,,,,",
      "9,hal,2027-01-04T13:00:10.000Z,8,1,1e-mon-0800,elm,market,2027-01-04T13:10:00.000Z,,stay,,,,",
      "10,hal,2027-01-04T17:00:10.000Z,9,1,1w-mon-1200,market,,,too_far,unknown,,,,",
      "11,hal,2027-01-04T22:00:10.000Z,10,1,2s-mon-1700,hospital,,,last_tap,unknown,,,,",
    ]
  })
}

test "a ride after midnight goes home unless it's past --day-start" with scenarios {
  with_riders(
    commute_stops,
    commute_runs,
    ["ivy: 1e-mon-1900@24:00:10, 1w-tue-0100@30:00:10"],
    () => {
      expect csv_lines("{assume_home} --csv taps") == [
        "2,ivy,2027-01-05T00:00:10.000Z,1,1,1e-mon-1900,elm,market,2027-01-05T00:10:00.000Z,,stay,,,,",
        "3,ivy,2027-01-05T06:00:10.000Z,2,1,1w-tue-0100,market,elm,2027-01-05T06:10:00.000Z,,home,,,,",
      ]
      expect csv_lines("{assume_home} --day-start 00:00 --csv taps") == [
        "2,ivy,2027-01-05T00:00:10.000Z,1,1,1e-mon-1900,elm,market,2027-01-05T00:10:00.000Z,,stay,,,,",
        "3,ivy,2027-01-05T06:00:10.000Z,2,1,1w-tue-0100,market,,,last_tap,unknown,,,,",
      ]
    },
  )
}

test "a home needs a stop but no run, and its exit is within --max-ride" with scenarios {
  with_riders(commute_stops, commute_runs, [], () => {
    write_csv("taps", "card_id,tap_time,run_id,stop_id", [
      "jo,2027-01-04T08:00:10-05:00,,elm",
      "jo,2027-01-04T17:18:10-05:00,1w-mon-1718,",
      "kit,2027-01-04T07:00:00-05:00,,",
      "kit,2027-01-04T08:00:10-05:00,1e-mon-0800,",
      "kit,2027-01-04T17:18:10-05:00,1w-mon-1718,",
    ])
    expect csv_lines("{assume_home} --max-ride 9m --csv taps") == [
      "2,jo,2027-01-04T13:00:10.000Z,1,1,,elm,,,no_run,unknown,,,,",
      "3,jo,2027-01-04T22:18:10.000Z,2,1,1w-mon-1718,market,oak,2027-01-04T22:26:00.000Z,,home,,,,",
      "4,kit,2027-01-04T12:00:00.000Z,3,1,,,,,no_run,unknown,,,,",
      "5,kit,2027-01-04T13:00:10.000Z,4,1,1e-mon-0800,elm,,,too_long,unknown,,,,",
      "6,kit,2027-01-04T22:18:10.000Z,5,1,1w-mon-1718,market,,,last_tap,unknown,,,,",
    ]
  })
}

test "a rider who taps again on the way off keeps their exit for home" with scenarios {
  runs = ["r 1 a@8:00 b@8:05 d@8:20", "w 1 d@17:00 b@17:15 a@17:20"]
  riders = ["ann: r@8:00:05, r@8:20:10, w@17:00:05, w@17:20:10"]
  with_riders(line_stops, runs, riders, () => {
    expect csv_lines("--csv taps --assume-home --zone UTC") == [
      "2,ann,2027-01-04T08:00:05.000Z,1,1,r,a,,,,repeat,,,,",
      "3,ann,2027-01-04T08:20:10.000Z,1,1,r,d,d,2027-01-04T08:20:00.000Z,,stay,,,,",
      "4,ann,2027-01-04T17:00:05.000Z,2,1,w,d,,,,repeat,,,,",
      "5,ann,2027-01-04T17:20:10.000Z,2,1,w,a,a,2027-01-04T17:20:00.000Z,,home,,,,",
    ]
  })
}

test "an exit for home on another branch doesn't turn an errand into a transfer" with scenarios {
  runs = branches[..] + ["early 2 s@6:00"]
  with_riders(fork_stops, runs, ["di: early@6:00:10, north@8:00:10, south@8:30:10"], () => {
    expect csv_lines("--assume-home --zone UTC --csv taps")[1..] == [
      "3,di,2027-01-04T08:00:10.000Z,2,1,north,a,fork,2027-01-04T08:15:00.000Z,,errand,same_route,0,910,",
      "4,di,2027-01-04T08:30:10.000Z,3,1,south,fork,s,2027-01-04T08:40:00.000Z,,home,,,,",
    ]
  })
}

test "--assume-home is refused without --zone" with scenarios {
  with_example(() => {
    expect refused_option("stops arrivals taps --assume-home") == "--zone"
  })
}
