// Where along its run a bus took a rider on, and what came before and after that.
//
// A `Call` can't always say where, since the arrival may be missing from the records. So the rules
// ask a tap for its `Pickup`, and compare it by the methods here. The code and its claims share
// those, so `Tap.pickup` claims what `is_before` and `is_after` mean for each kind of tap.
import ./network { Arrival, Call, Network, RunId }
import ./stops { StopId }

// The arrival at which a rider tapped. Of the run's recorded arrivals, those in `..behind` came
// before it, and those in `ahead..` came after it. Any that's left between is the pickup itself.
pub data Pickup { run: RunId, stop: StopId, time: Moment, behind: Size, ahead: Size }
  where behind <= ahead <= behind + 1

pub fn Pickup.route(self, city: Network) -> Str { city.runs[@run].route }

// Whether the same run went on to make this call.
pub fn Pickup.is_before(self, call: Call) -> Bool { call.run == @run and call.position >= @ahead }

// Whether the same run had already made this call.
pub fn Pickup.is_after(self, call: Call) -> Bool { call.run == @run and call.position < @behind }

// Whether the same run went on to make the other pickup.
pub fn Pickup.is_earlier_than(self, other: Pickup) -> Bool {
  claim result == (@run == other.run and (@behind < other.behind or @ahead < other.ahead))

  @run == other.run and (@behind, @ahead) < (other.behind, other.ahead)
}

// Two unrecorded pickups are level, even at different stops, if no recorded arrival comes between.
pub fn Pickup.is_level_with(self, other: Pickup) -> Bool {
  claim result
    == (@run == other.run and not @is_earlier_than(other) and not other.is_earlier_than(self))

  (@run, @behind, @ahead) == (other.run, other.behind, other.ahead)
}

pub fn Pickup.arrivals_ahead(self, city: Network) -> [Arrival] {
  city.runs[@run].arrivals[@ahead..]
}

// The recorded arrivals after an earlier call of the run, and before the pickup.
pub fn Pickup.arrivals_since(self, city: Network, earlier: Call) -> [Arrival] {
  require @is_after(earlier)
  claim earlier.position + 1 + result.size == @behind
  claim every i, arrival in result {
    arrival == city.runs[@run].arrivals[earlier.position + 1 + i]
  }

  city.runs[@run].arrivals[earlier.position + 1..@behind]
}
