// The limits, and the command line as a whole. Other options are tested with their subjects.
import server/scenarios { CommandResult, run_command }
import /src/main { refused_option, report_lines, with_example }

table OptionCase | option: Str       | transfers: Int {
  short_walk     | "--max-walk 100"  | 0
  slow_walk      | "--walk-speed 10" | 2
  short_wait     | "--max-wait 10m"  | 1
  long_margin    | "--margin 30m"    | 4
  no_patience    | "--patience 0s"   | 2
}

test "each limit can be changed" with scenarios {
  with_example(() => {
    for case in OptionCase.all {
      expect report_lines(case.option).has("{case.transfers} transfers")
    }
  })
}

test "any other option that's given twice has its last value" with scenarios {
  with_example(() => {
    expect run_command("stops arrivals taps --top 0 --max-wait 1m --top 20 --max-wait 1h")
      == run_command("stops arrivals taps")
  })
}

test "a missing file or a wrong option exits with 2" with scenarios {
  with_example(() => {
    expect run_command("stops arrivals x")
      == CommandResult { exit_code: 2, stderr: "riders: \"x\": no such file or folder\n" }
    expect refused_option("stops arrivals taps --walk-speed 0") == "--walk-speed"
    expect refused_option("stops arrivals taps --margin=-1s") == "--margin"
  })
}
