// Transfers, errands and stays, and what the transfers cost.
import server/scenarios { CommandResult, run_command }
import /src/main { csv_lines, with_riders }
import ./places { branches, fork_stops, line_stops }

test "a change to another branch of a route is a transfer, and is priced" with scenarios {
  with_riders(fork_stops, branches, ["ann: north@8:00:10, south@8:30:10, eve-s@17:00:10"], () => {
    expect csv_lines("--csv taps") == [
      "2,ann,2027-01-04T08:00:10.000Z,1,1,north,a,fork,2027-01-04T08:15:00.000Z,,transfer,,0,910,",
      "3,ann,2027-01-04T08:30:10.000Z,1,2,south,fork,s,2027-01-04T08:40:00.000Z,,stay,,,,",
      "4,ann,2027-01-04T17:00:10.000Z,2,1,eve-s,s,,,last_tap,unknown,,,,",
    ]
    expect csv_lines("--csv districts") == ["West,South,1,2", "South,,1,1"]
    expect csv_lines("--csv transfers") == ["1,fork,1,fork,1,910,0,910,0"]
  })
}

test "a change on one route is an errand if the next exit is unknown, or near the first bus"
    with scenarios {
  riders = [
    "bo: north@8:00:10, north2@8:45:10, eve-n@17:00:10",
    "cy: north@8:00:10, back@8:30:10, eve-c@18:00:10",
    "di: north@8:00:10, south@8:30:10",
  ]
  with_riders(fork_stops, branches, riders, () => {
    errand = "north,a,fork,2027-01-04T08:15:00.000Z,,errand,same_route"
    expect csv_lines("--csv taps") == [
      "2,bo,2027-01-04T08:00:10.000Z,1,1,{errand},0,1810,",
      "3,bo,2027-01-04T08:45:10.000Z,2,1,north2,fork,n2,2027-01-04T08:56:00.000Z,,stay,,,,",
      "4,bo,2027-01-04T17:00:10.000Z,3,1,eve-n,n2,,,last_tap,unknown,,,,",
      "5,cy,2027-01-04T08:00:10.000Z,4,1,{errand},0,910,",
      "6,cy,2027-01-04T08:30:10.000Z,5,1,back,fork,c2,2027-01-04T08:35:00.000Z,,stay,,,,",
      "7,cy,2027-01-04T18:00:10.000Z,6,1,eve-c,c2,,,last_tap,unknown,,,,",
      "8,di,2027-01-04T08:00:10.000Z,7,1,{errand},0,910,",
      "9,di,2027-01-04T08:30:10.000Z,8,1,south,fork,,,last_tap,unknown,,,,",
    ]
  })
}

test "after a tap on the way off, a transfer counts from the bus's arrival" with scenarios {
  runs = ["r 1 a@8:00 b@8:05 d@8:20", "p 2 d@8:23 n@8:38", "x 2 d@8:30 n@8:45"]
  with_riders(line_stops, runs, ["ann: r@8:00:05, r@8:26, x@8:30:05"], () => {
    expect csv_lines("--csv taps") == [
      "2,ann,2027-01-04T08:00:05.000Z,1,1,r,a,,,,repeat,,,,",
      "3,ann,2027-01-04T08:26:00.000Z,1,1,r,d,d,2027-01-04T08:20:00.000Z,,transfer,,0,605,p",
      "4,ann,2027-01-04T08:30:05.000Z,1,2,x,d,,,last_tap,unknown,,,,",
    ]
  })
}

// From r, ann takes the first bus north, bob lets that one pass, and cy changes further on.
const northbound = [
  "r 1 a@8:00 b@8:05 d@8:20",
  "p 2 c@8:10 n@8:25",
  "x 2 c@8:15 n@8:30",
  "y 3 d@8:45 n@8:55",
]

const changers = ["ann: r@8:00:05, p@8:10", "bob: r@8:00:05, x@8:15", "cy: r@8:00:05, y@8:45"]

test "transfers at one place are added up, and ranked by their total time" with scenarios {
  with_riders(line_stops, northbound, changers, () => {
    expect csv_lines("--csv transfers") == ["1,d,3,d,1,1500,0,1500,0", "1,b,2,c,2,900,192,708,1"]
  })
}

test "the report names a transfer's stops, and adds up those past --top" with scenarios {
  named_stops = """
    stop_id,stop_name,stop_lat,stop_lon,district
    a,Ash,0,0,West
    b,Birch,0,0.02,Mid
    c,,0,0.021,Mid
    d,Dock,0,0.05,East
    n,,0.03,0.05,North
    """
  with_riders(named_stops, northbound, changers, () => {
    expected = """
      3  cards
      6  taps
      6  rides
      3  journeys
      3  transfers
      3  exits inferred
      3  exits unknown: the card has no later tap

      Journeys between districts
      From  To         Journeys  Taps
      West  (unknown)         3     6

      Transfers that cost riders the most time, in minutes
      Off            On             Transfers  Total  Mean walk  Mean wait  Let pass
      1 at Dock [d]  3 at Dock [d]          1     25        0.0       25.0         0
      (1 more)                              2     15        1.6        5.9         1

      """
    expect run_command("stops arrivals taps --top 1") == CommandResult { stdout: expected }
  })
}

test "the limits decide between a transfer, an errand and a stay" with scenarios {
  with_riders(line_stops, northbound, changers, () => {
    expect csv_lines("--csv taps --walk-speed 56 --margin 3m --patience 4m --max-wait 24m") == [
      "2,ann,2027-01-04T08:00:05.000Z,1,1,r,a,b,2027-01-04T08:05:00.000Z,,transfer,,120,180,",
      "3,ann,2027-01-04T08:10:00.000Z,1,2,p,c,,,last_tap,unknown,,,,",
      "4,bob,2027-01-04T08:00:05.000Z,2,1,r,a,b,2027-01-04T08:05:00.000Z,,errand,let_pass,120,480,p",
      "5,bob,2027-01-04T08:15:00.000Z,3,1,x,c,,,last_tap,unknown,,,,",
      "6,cy,2027-01-04T08:00:05.000Z,4,1,r,a,d,2027-01-04T08:20:00.000Z,,stay,,,,",
      "7,cy,2027-01-04T08:45:00.000Z,5,1,y,d,,,last_tap,unknown,,,,",
    ]
  })
}

test "a transfer is lost if its walk is a meter over the last --max-walk" with scenarios {
  with_riders(line_stops, northbound, changers, () => {
    expect csv_lines("--csv districts --max-walk 800 --max-walk 111") == ["West,,3,4", "Mid,,2,2"]
  })
}
