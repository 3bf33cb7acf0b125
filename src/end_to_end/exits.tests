// Where a ride ends, and which taps are part of it.
import server/scenarios { CommandResult, run_command }
import /src/main { csv_lines, refused_option, with_riders }
import ./places { fork_stops, line_stops }

test "an exit needs a listed stop for the next tap, and time to walk there" with scenarios {
  runs = ["r 1 a@8:00 b@8:05", "x 2 c@8:06:30 n@8:20", "back 3 b@8:20 a@8:25"]
  riders = [
    "ann: r@8:00:05, x@8:06:40 0",
    "bob: r@8:00:05, x@8:06:35",
    "cy: r@8:00:05, x@8:06:36",
    "di: r@8:00:05, back@8:20:05",
  ]
  with_riders(line_stops, runs, riders, () => {
    expect csv_lines("--csv taps") == [
      "2,ann,2027-01-04T08:00:05.000Z,1,1,r,a,,,next_unplaced,unknown,,,,",
      "3,ann,2027-01-04T08:06:40.000Z,2,1,,,,,no_run,unknown,,,,",
      "4,bob,2027-01-04T08:00:05.000Z,3,1,r,a,,,too_late,unknown,,,,",
      "5,bob,2027-01-04T08:06:35.000Z,4,1,x,c,,,last_tap,unknown,,,,",
      "6,cy,2027-01-04T08:00:05.000Z,5,1,r,a,b,2027-01-04T08:05:00.000Z,,transfer,,96,0,",
      "7,cy,2027-01-04T08:06:36.000Z,5,2,x,c,,,last_tap,unknown,,,,",
      "8,di,2027-01-04T08:00:05.000Z,6,1,r,a,b,2027-01-04T08:05:00.000Z,,errand,turned_back,0,905,",
      "9,di,2027-01-04T08:20:05.000Z,7,1,back,b,,,last_tap,unknown,,,,",
    ]
  })
}

const reused_id = ["r 1 a@8:00 b@8:10 fork@10:20 n@10:30", "home 2 n@17:00 a@17:30"]

test "a rider isn't carried into a later trip that has the same id" with scenarios {
  with_riders(fork_stops, reused_id, ["ann: r@8:00:10, home@17:00:10"], () => {
    expect csv_lines("--csv taps") == [
      "2,ann,2027-01-04T08:00:10.000Z,1,1,r,a,,,too_long,unknown,,,,",
      "3,ann,2027-01-04T17:00:10.000Z,2,1,home,n,,,last_tap,unknown,,,,",
    ]
    expected = """
      1  cards
      2  taps
      2  rides
      2  journeys
      0  transfers
      0  exits inferred
      1  exits unknown: the card has no later tap
      1  exits unknown: the ride would have been too long

      Journeys between districts
      From   To         Journeys  Taps
      North  (unknown)         1     1
      West   (unknown)         1     1

      Transfers that cost riders the most time, in minutes
      None

      """
    expect run_command("stops arrivals taps") == CommandResult { stdout: expected }
  })
}

test "--max-ride allows a longer ride, and has to be a time" with scenarios {
  with_riders(fork_stops, reused_id, ["ann: r@8:00:10, home@17:00:10"], () => {
    expect csv_lines("--csv taps --max-ride 3h") == [
      "2,ann,2027-01-04T08:00:10.000Z,1,1,r,a,n,2027-01-04T10:30:00.000Z,,stay,,,,",
      "3,ann,2027-01-04T17:00:10.000Z,2,1,home,n,,,last_tap,unknown,,,,",
    ]
    expect refused_option("stops arrivals taps --max-ride {each("soon", "-1s")}") == "--max-ride"
  })
}

test "the exit is the best of those within two hours of the tap, to the second" with scenarios {
  runs = ["r 1 a@8:00 n2@9:59:30 n@10:00:10", "home 2 n@17:00 a@17:30", "q 3 a@8:00 n@10:00:10"]
  riders = [
    "ann: r@8:00:10, home@17:00:10",
    "bo: r@8:00:09, home@17:00:10",
    "cy: q@8:00:09, home@17:00:10",
  ]
  with_riders(fork_stops, runs, riders, () => {
    expect csv_lines("--csv taps") == [
      "2,ann,2027-01-04T08:00:10.000Z,1,1,r,a,n,2027-01-04T10:00:10.000Z,,stay,,,,",
      "3,ann,2027-01-04T17:00:10.000Z,2,1,home,n,,,last_tap,unknown,,,,",
      "4,bo,2027-01-04T08:00:09.000Z,3,1,r,a,n2,2027-01-04T09:59:30.000Z,,stay,,,,",
      "5,bo,2027-01-04T17:00:10.000Z,4,1,home,n,,,last_tap,unknown,,,,",
      "6,cy,2027-01-04T08:00:09.000Z,5,1,q,a,,,too_long,unknown,,,,",
      "7,cy,2027-01-04T17:00:10.000Z,6,1,home,n,,,last_tap,unknown,,,,",
    ]
  })
}

test "nobody stays on a bus that reports two bays all night" with scenarios {
  runs = [
    "r 1 a@21:00 b@21:10 c@21:20 c2@23:30 c@26:00 c2@28:30 fork@31:00 n@31:10",
    "home 2 n@41:00 a@41:30",
  ]
  riders = ["ann: r@21:00:10, home@41:00:10", "bo: r@21:10:10, r@31:00:10, home@41:00:10"]
  with_riders(fork_stops, runs, riders, () => {
    expect csv_lines("--csv taps") == [
      "2,ann,2027-01-04T21:00:10.000Z,1,1,r,a,,,too_long,unknown,,,,",
      "3,ann,2027-01-05T17:00:10.000Z,2,1,home,n,,,last_tap,unknown,,,,",
      "4,bo,2027-01-04T21:10:10.000Z,3,1,r,b,,,too_long,unknown,,,,",
      "5,bo,2027-01-05T07:00:10.000Z,4,1,r,fork,n,2027-01-05T07:10:00.000Z,,stay,,,,",
      "6,bo,2027-01-05T17:00:10.000Z,5,1,home,n,,,last_tap,unknown,,,,",
    ]
  })
}

test "nobody leaves a bus and catches it at a stop before their lost arrival" with scenarios {
  // The late tap is at a, and a2 is another bay in the same place.
  runs = ["r 1 a@8:00 a2@8:20", "q 1 b@7:00"]
  with_riders("{line_stops}\na2,0,0,West", runs, ["ann: r@8:05 b, r@8:22 a"], () => {
    expect csv_lines("--csv taps") == [
      "2,ann,2027-01-04T08:05:00.000Z,1,1,r,b,,,too_late,unknown,,,,",
      "3,ann,2027-01-04T08:22:00.000Z,2,1,r,a,,,last_tap,unknown,,,,",
    ]
  })
}

test "a rider doesn't outwalk a slow bus, but can cut across a loop" with scenarios {
  runs = [
    "r 1 a@8:00 b@8:05 c@8:09 d@8:20",
    "loop 3 a@8:00 b@8:05 n@8:20 c@8:35 d@8:45",
    "w 1 d@17:00 a@17:20",
  ]
  riders = ["ann: r@8:00:05, r@8:09:05, w@17:00:05", "bob: loop@8:00:05, loop@8:35:05, w@17:00:05"]
  with_riders(line_stops, runs, riders, () => {
    expect csv_lines("--csv taps") == [
      "2,ann,2027-01-04T08:00:05.000Z,1,1,r,a,,,,repeat,,,,",
      "3,ann,2027-01-04T08:09:05.000Z,1,1,r,c,d,2027-01-04T08:20:00.000Z,,stay,,,,",
      "4,ann,2027-01-04T17:00:05.000Z,2,1,w,d,,,last_tap,unknown,,,,",
      "5,bob,2027-01-04T08:00:05.000Z,3,1,loop,a,b,2027-01-04T08:05:00.000Z,,errand,let_pass,96,1709,r",
      "6,bob,2027-01-04T08:35:05.000Z,4,1,loop,c,d,2027-01-04T08:45:00.000Z,,stay,,,,",
      "7,bob,2027-01-04T17:00:05.000Z,5,1,w,d,,,last_tap,unknown,,,,",
    ]
  })
}

test "a rider who taps again on the way off keeps their exit" with scenarios {
  runs = ["r 1 a@8:00 b@8:05 d@8:20", "x 2 d@8:25 n@8:40", "w 2 n@17:00 a@17:30"]
  riders = [
    "ann: r@8:00:05, r@8:19:50, x@8:25:05",
    "bob: r@8:00:05, r@8:20:10, x@8:25:05",
    "cy: r@8:00:05, r@8:20:10, w@17:00:05",
  ]
  with_riders(line_stops, runs, riders, () => {
    expect csv_lines("--csv taps") == [
      "2,ann,2027-01-04T08:00:05.000Z,1,1,r,a,,,,repeat,,,,",
      "3,ann,2027-01-04T08:19:50.000Z,1,1,r,d,d,2027-01-04T08:20:00.000Z,,transfer,,0,305,",
      "4,ann,2027-01-04T08:25:05.000Z,1,2,x,d,,,last_tap,unknown,,,,",
      "5,bob,2027-01-04T08:00:05.000Z,2,1,r,a,,,,repeat,,,,",
      "6,bob,2027-01-04T08:20:10.000Z,2,1,r,d,d,2027-01-04T08:20:00.000Z,,transfer,,0,305,",
      "7,bob,2027-01-04T08:25:05.000Z,2,2,x,d,,,last_tap,unknown,,,,",
      "8,cy,2027-01-04T08:00:05.000Z,3,1,r,a,,,,repeat,,,,",
      "9,cy,2027-01-04T08:20:10.000Z,3,1,r,d,,,too_far,unknown,,,,",
      "10,cy,2027-01-04T17:00:05.000Z,4,1,w,n,,,last_tap,unknown,,,,",
    ]
  })
}
