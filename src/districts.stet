// Adds up the journeys between each pair of districts.
import ./journeys { Journey }
import ./network { Network }
import ./stops { StopId }

// An end that's unknown has no district.
pub data Pair { from: Text?, to: Text? }
pub data Flow { journeys: Int = 0, taps: Int = 0 }

pub fn Pair.is_known(self) -> Bool { @from is not none and @to is not none }

pub fn Flow.add(edit self, journey: Journey) {
  @journeys += 1
  @taps += journey.tap_count()
}

pub type Flows { pub readonly by_pair: Map<Pair, Flow> = Map() }

pub fn Flows.new() -> Flows {
  claim result.by_pair.is_empty()

  Flows {}
}

pub spec fn Flows.journey_count(self) -> Int { @by_pair.values().sum(flow => flow.journeys) }

pub spec fn Flows.tap_count(self) -> Int { @by_pair.values().sum(flow => flow.taps) }

pub spec fn Flows.between(self, pair: Pair) -> Flow { @by_pair.get(pair) else Flow {} }

// Whether these totals are `before` plus just these journeys, overall and for each pair.
pub spec fn Flows.has_gained(self, city: Network, before: Flows, journeys: [Journey]) -> Bool {
  @journey_count() == before.journey_count() + journeys.size and every pair: Pair {
    gained = journeys.filter(journey => goes_between(city, journey, pair))
    @between(pair).journeys == before.between(pair).journeys + gained.size
      and @between(pair).taps
        == before.between(pair).taps + gained.sum(journey => journey.taps().size)
  }
}

pub proof fn gains_add_up(
  city: Network,
  start: Flows,
  first: [Journey],
  middle: Flows,
  second: [Journey],
  end: Flows,
) {
  require middle.has_gained(city, start, first), end.has_gained(city, middle, second)
  claim end.has_gained(city, start, first + second)
}

// Whether a journey's first tap is in the pair's first district, and its last exit in the second.
pub spec fn goes_between(city: Network, journey: Journey, pair: Pair) -> Bool {
  start: StopId? = match journey.legs[0].ride.taps[0].boarding {
    :on_run(call) => city.stop_of(call)
    :unrecorded(_, stop) | :at_stop(stop) => stop
    :unknown => none
  }

  end = if journey.legs[journey.legs.size - 1].ride.exit is :at(exit) {
    city.stop_of(exit)
  } else {
    none
  }

  is_in(city, start, pair.from) and is_in(city, end, pair.to)
}

spec fn is_in(city: Network, stop: StopId?, name: Text?) -> Bool {
  id = stop else return name is none
  city.stops.all.get(Int(id)) is some(listed) and name == listed.district
}

pub fn Flows.total(self) -> Flow {
  claim result.journeys == @journey_count() and result.taps == @tap_count()

  flows = @by_pair.values()
  Flow { journeys: flows.sum(flow => flow.journeys), taps: flows.sum(flow => flow.taps) }
}

pub fn Flows.add(edit self, city: Network, journey: Journey) {
  // Each journey and each of its taps is counted once, even if its ends are unknown.
  claim @journey_count() == (old self).journey_count() + 1
  claim @tap_count() == (old self).tap_count() + journey.taps().size

  // They go under the journey's own pair of districts, and no other.
  claim every each: Pair {
    before = (old self).between(each)
    if goes_between(city, journey, each) {
      @between(each).journeys == before.journeys + 1
        and @between(each).taps == before.taps + journey.taps().size
    } else {
      @between(each) == before
    }
  }

  pair = Pair {
    from: district(city, journey.origin(city)),
    to: district(city, journey.destination(city)),
  }

  @by_pair.get_or_insert(pair, Flow {}).add(journey)
}

fn district(city: Network, stop: StopId?) -> Text? { city.stops.all[try stop].district }

// The busiest come first, and then those with an unknown end.
pub fn Flows.ranked(self) -> List<(Pair, Flow)> {
  // Each pair has one row, with its own totals.
  claim result.size == @by_pair.size and every pair, flow in @by_pair { result.has((pair, flow)) }
  claim result.sum(row => row.1.journeys) == @journey_count()
  claim result.sum(row => row.1.taps) == @tap_count()

  @by_pair
    .map((pair, flow) => (pair, flow))
    .sorted_by(
      ((pair, flow)) => (not pair.is_known(), -flow.journeys, pair.from else "", pair.to else "")
    )
}
