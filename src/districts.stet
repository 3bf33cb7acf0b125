// Adds up the journeys between each pair of districts.
import ./journeys { Journey }
import ./network { Network }
import ./stops { StopId }

// An end that's unknown has no district.
pub data Pair { from: Text?, to: Text? }
pub data Flow { journeys: Int = 0, taps: Int = 0 }

pub type Flows { pub readonly by_pair: Map<Pair, Flow> = Map() }

pub fn Flows.new() -> Flows { Flows {} }

pub spec fn Flows.journey_count(self) -> Int { @by_pair.values().sum(flow => flow.journeys) }

pub spec fn Flows.tap_count(self) -> Int { @by_pair.values().sum(flow => flow.taps) }

pub fn Flows.total(self) -> Flow {
  claim result.journeys == @journey_count() and result.taps == @tap_count()

  flows = @by_pair.values()
  Flow { journeys: flows.sum(flow => flow.journeys), taps: flows.sum(flow => flow.taps) }
}

pub fn Flows.add(edit self, city: Network, journey: Journey) {
  // Each journey and each of its taps is counted once, even if its ends are unknown.
  claim @journey_count() == (old self).journey_count() + 1
  claim @tap_count() == (old self).tap_count() + journey.taps().size

  pair = Pair {
    from: district(city, journey.origin(city)),
    to: district(city, journey.destination(city)),
  }

  edit flow = @by_pair.get_or_insert(pair, Flow {})
  flow.journeys += 1
  flow.taps += journey.tap_count()
}

fn district(city: Network, stop: StopId?) -> Text? { city.stops.all[try stop].district }

// The busiest come first, and then those with an unknown end.
pub fn Flows.ranked(self) -> List<(Pair, Flow)> {
  @by_pair
    .map((pair, flow) => (pair, flow))
    .sorted_by(
      ((pair, flow)) => (
        pair.from is none or pair.to is none,
        -flow.journeys,
        pair.from else "",
        pair.to else "",
      )
    )
}
