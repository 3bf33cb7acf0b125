// --estimate, which shares out unknown destinations.
import server/scenarios { CommandResult, run_command }
import /src/main { with_riders }

const district_stops = """
  stop_id,stop_lat,stop_lon,district
  w,45.00,7.00,West
  c,45.00,7.04,Center
  n,45.02,7.08,North
  s,44.98,7.08,South
  """

const district_runs = [
  "am 1 w@8:00 c@8:10 n@8:20 s@8:30",
  "back 1 s@9:00 n@9:10 c@9:20 w@9:30",
  "pm 1 w@14:00 c@14:10 n@14:20 s@14:30",
]

// Each rider boards once, and may tap at a stop that evening, which gives them a destination.
const district_riders = [
  "k1: am@8:00:10, @20:00 c",
  "k2: am@8:00:10, @20:00 n",
  "k3: am@8:00:10, @20:00 n",
  "k4: am@8:00:10, @20:00 n",
  "k5: am@8:00:10",
  "k6: am@8:00:10",
  "k7: am@8:10:10, @20:00 n",
  "k8: am@8:10:10, @20:00 s",
  "k9: am@8:10:10, @20:00 s",
  "k10: am@8:10:10",
  "k11: am@8:10:10",
  "k12: back@9:10:10, @20:00 w",
  "k13: am@8:20:10, @20:00 s",
  "k14: am@8:20:10",
  "k15: back@9:00:10",
  "k16: @8:00:10",
  "k17: pm@14:00:10, @20:00 s",
  "k18: pm@14:00:10, @20:00 s",
]

test "estimates go by the period's journeys, and ties by journeys and then name" with scenarios {
  with_riders(district_stops, district_runs, district_riders, () => {
    options = "--zone UTC --days tue,mon --hours 07:00-10:00 --estimate --csv districts"
    expect run_command("stops arrivals taps {options}").stdout.lines() == [
      "from_district,to_district,journeys,taps,estimated_journeys",
      "West,North,3,3,5",
      "Center,South,2,2,3",
      "Center,North,1,1,2",
      "North,South,1,1,2",
      "North,West,1,1,1",
      "West,Center,1,1,1",
      "Center,,2,2,0",
      "West,,2,2,0",
      ",,1,1,1",
      "North,,1,1,0",
      "South,,1,1,1",
    ]
  })
}

test "the report's row for the rest adds up its estimates" with scenarios {
  with_riders(district_stops, district_runs, district_riders, () => {
    expected = """
      18  cards
      29  taps
      29  rides
      29  journeys
       0  transfers
      11  exits inferred
      12  exits unknown: the tap matches no recorded run
       6  exits unknown: the card has no later tap

      Journeys between districts
      From      To     Journeys  Taps  Estimated
      West      North         3     3          5
      Center    South         2     2          4
      West      South         2     2          3
      Center    North         1     1          2
      North     South         1     1          4
      (7 more)               20    20         11

      Transfers that cost riders the most time, in minutes
      None

      """
    expect run_command("stops arrivals taps --estimate --top 5")
      == CommandResult { stdout: expected }
  })
}
