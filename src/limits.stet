// What a rider is assumed to be willing and able to do, and how slow a fare box may be.
import ./geo { Meters }

pub type MetersPerMinute = Int where it >= 1
pub type Span = Duration where it >= 0s, "can't be negative"
pub type Slack = Duration where 0s <= it <= 5m, "must be from 0s to 5m"

pub data Limits {
  // Both of these are measured in a straight line, so they're lower than along the streets.
  max_walk: Meters = 800,
  walk_speed: MetersPerMinute = 70,

  // A rider who just misses a bus didn't let it pass. Those near misses are the costliest
  // transfers.
  margin: Span = 2m,

  // How long a rider goes on waiting after they let a bus pass, perhaps because it was full.
  patience: Span = 10m,

  // A longer wait is a stay, such as a day at work, and neither a transfer nor a short errand.
  max_wait: Span = 1h,

  // The records don't say where a trip ends, so a stop that's reached longer than this after a tap
  // is taken to be on a later one.
  max_ride: Span = 2h,

  // A fare box's clock may be this far behind the clock that records arrivals.
  tap_slack: Slack = 15s,
}

// Rounded up to a whole second, so that nobody is assumed to walk faster than the limit.
pub fn Limits.walk_time(self, meters: Meters) -> Duration {
  claim result.micros() * @walk_speed >= meters * 60_000_000
  claim (result.micros() - 1_000_000) * @walk_speed < meters * 60_000_000

  1s * (meters * 60).ceil_div(@walk_speed)
}

expect Limits {}.walk_time(0) == 0s and Limits {}.walk_time(70) == 1m
expect Limits {}.walk_time(71) == 61s
