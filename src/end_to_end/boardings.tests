// Where a tap is put when an arrival is lost, or a fare box's clock is slow.
import time
import server/scenarios { run_command }
import /src/main { csv_lines, refused_option, with_example, with_riders }
import /src/town { at }
import ./places { line_stops }

test "a rider can change to a bus whose arrival at their stop was lost" with scenarios {
  runs = [
    "r 1 a@8:00 b@8:05",
    "p 2 b@8:08 d@8:16 n@8:26",
    "x 2 a@8:04 d@8:20 n@8:30",
    "w 2 n@17:00 a@17:30",
  ]
  riders = ["ann: r@8:00:05 a, x@8:10 b, x@8:10:03 b, w@17:00:05 n"]
  with_riders(line_stops, runs, riders, () => {
    expect csv_lines("--csv taps") == [
      "2,ann,2027-01-04T08:00:05.000Z,1,1,r,a,b,2027-01-04T08:05:00.000Z,,transfer,,0,300,p",
      "3,ann,2027-01-04T08:10:00.000Z,1,2,x,b,,,,repeat,,,,",
      "4,ann,2027-01-04T08:10:03.000Z,1,2,x,b,n,2027-01-04T08:30:00.000Z,,stay,,,,",
      "5,ann,2027-01-04T17:00:05.000Z,2,1,w,n,,,last_tap,unknown,,,,",
    ]
  })
}

test "a lost arrival is on its run's route, near its times, and no exit" with scenarios {
  runs = [
    "r 1 a@8:00 b@8:05 c@8:06",
    "p 2 b@9:08 d@9:16 n@9:26",
    "x 2 a@8:04 d@8:20 n@8:30",
    "w 2 n@17:00 a@17:30",
  ]
  riders = [
    "bob: x@8:10 c, w@17:00:05 n",
    "cy: x@9:00:01 b",
    "di: p@9:02 a, w@17:00:05 n",
    "ed: x@8:04:05 a, x@8:10 b, p@9:08:05 b",
  ]
  with_riders(line_stops, runs, riders, () => {
    expect csv_lines("--csv taps") == [
      "2,bob,2027-01-04T08:10:00.000Z,1,1,,c,,,no_run,unknown,,,,",
      "3,bob,2027-01-04T17:00:05.000Z,2,1,w,n,,,last_tap,unknown,,,,",
      "4,cy,2027-01-04T09:00:01.000Z,3,1,,b,,,no_run,unknown,,,,",
      "5,di,2027-01-04T09:02:00.000Z,4,1,p,a,n,2027-01-04T09:26:00.000Z,,stay,,,,",
      "6,di,2027-01-04T17:00:05.000Z,5,1,w,n,,,last_tap,unknown,,,,",
      "7,ed,2027-01-04T08:04:05.000Z,6,1,x,a,,,,repeat,,,,",
      "8,ed,2027-01-04T08:10:00.000Z,6,1,x,b,,,too_far,unknown,,,,",
      "9,ed,2027-01-04T09:08:05.000Z,7,1,p,b,,,last_tap,unknown,,,,",
    ]
  })
}

test "with --tap-slack 59s, taps that are cut to the minute are at their own stops" with scenarios {
  runs = ["r 1 a@8:00:40 b@8:05:20", "x 2 a@8:04:10 b@8:10:59 d@8:20 n@8:30", "w 2 n@17:00 a@17:30"]
  riders = ["ann: r@8:00, x@8:10, w@17:00", "bob: x@8:19"]
  with_riders(line_stops, runs, riders, () => {
    expect csv_lines("--csv taps --tap-slack 59s") == [
      "2,ann,2027-01-04T08:00:00.000Z,1,1,r,a,b,2027-01-04T08:05:20.000Z,,transfer,,0,280,",
      "3,ann,2027-01-04T08:10:00.000Z,1,2,x,b,n,2027-01-04T08:30:00.000Z,,stay,,,,",
      "4,ann,2027-01-04T17:00:00.000Z,2,1,w,n,,,last_tap,unknown,,,,",
      "5,bob,2027-01-04T08:19:00.000Z,3,1,x,b,,,last_tap,unknown,,,,",
    ]
  })
}

type Seconds = Int where 0 <= it <= 300

test "a slow tap is at its own stop just when the slack covers it, and keeps its time" (
  slack: Seconds,
  drawn: Seconds,
) with scenarios {
  slow = each(drawn, slack, slack + 1)
  with_riders(line_stops, ["r 1 a@8:00 b@8:10 d@8:20"], ["ann: r@8:00:{600 - slow}"], () => {
    (tapped, stop) = (time.format(at("8:10") - 1s * slow), if slow <= slack { "b" } else { "a" })
    expect csv_lines("--csv taps --tap-slack {slack}s")
      == ["2,ann,{tapped},1,1,r,{stop},,,last_tap,unknown,,,,"]
  })
}

test "--tap-slack is from 0s to 5m" with scenarios {
  with_example(() => {
    for slack in ["0s", "5m"] {
      expect run_command("stops arrivals taps --tap-slack {slack}").exit_code == 0
    }

    wrong = each("301s", "300001ms", "-1s", "soon")
    expect refused_option("stops arrivals taps --tap-slack {wrong}") == "--tap-slack"
  })
}
