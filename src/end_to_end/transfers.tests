// Transfers, errands and stays, and what the transfers cost.
import server/scenarios
import /src/main { csv_lines, with_riders }
import ./places { branches, fork_stops }

test "a change to another branch of a route is a transfer, and is priced" with scenarios {
  with_riders(fork_stops, branches, ["ann: north@8:00:10, south@8:30:10, eve-s@17:00:10"], () => {
    expect csv_lines("--csv taps") == [
      "2,ann,2027-01-04T08:00:10.000Z,1,1,north,a,fork,2027-01-04T08:15:00.000Z,,transfer,,0,910,",
      "3,ann,2027-01-04T08:30:10.000Z,1,2,south,fork,s,2027-01-04T08:40:00.000Z,,stay,,,,",
      "4,ann,2027-01-04T17:00:10.000Z,2,1,eve-s,s,,,last_tap,unknown,,,,",
    ]
    expect csv_lines("--csv districts") == ["West,South,1,2", "South,,1,1"]
    expect csv_lines("--csv transfers") == ["1,fork,1,fork,1,910,0,910,0"]
  })
}

test "a change on one route is an errand if the next exit is unknown, or near the first bus"
    with scenarios {
  riders = [
    "bo: north@8:00:10, north2@8:45:10, eve-n@17:00:10",
    "cy: north@8:00:10, back@8:30:10, eve-c@18:00:10",
    "di: north@8:00:10, south@8:30:10",
  ]
  with_riders(fork_stops, branches, riders, () => {
    errand = "north,a,fork,2027-01-04T08:15:00.000Z,,errand,same_route"
    expect csv_lines("--csv taps") == [
      "2,bo,2027-01-04T08:00:10.000Z,1,1,{errand},0,1810,",
      "3,bo,2027-01-04T08:45:10.000Z,2,1,north2,fork,n2,2027-01-04T08:56:00.000Z,,stay,,,,",
      "4,bo,2027-01-04T17:00:10.000Z,3,1,eve-n,n2,,,last_tap,unknown,,,,",
      "5,cy,2027-01-04T08:00:10.000Z,4,1,{errand},0,910,",
      "6,cy,2027-01-04T08:30:10.000Z,5,1,back,fork,c2,2027-01-04T08:35:00.000Z,,stay,,,,",
      "7,cy,2027-01-04T18:00:10.000Z,6,1,eve-c,c2,,,last_tap,unknown,,,,",
      "8,di,2027-01-04T08:00:10.000Z,7,1,{errand},0,910,",
      "9,di,2027-01-04T08:30:10.000Z,8,1,south,fork,,,last_tap,unknown,,,,",
    ]
  })
}
