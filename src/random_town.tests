// The rows of small random towns, full of loops, ties, ids that come back, lost arrivals and
// repeated taps. Times and limits fall on the edges of the rules, and just past them.
import random { Rng }
import ./limits { Limits }
import ./network { ArrivalRow }
import ./taps { TapRow }
import ./town { at }

const corners = ["a1", "b1", "d1", "d1x", "d2", "d4", "g4"]

pub data Sample { arrivals: List<ArrivalRow>, taps: List<TapRow>, limits: Limits }

pub fn random_town(edit rng: Rng) -> Sample {
  var arrivals = List<ArrivalRow>(), taps = List<TapRow>()
  is_regular = rng.below(2) == 0
  for number in 0..16 {
    arrivals.append(
      if is_regular { regular_run(edit rng, number) } else { random_run(edit rng, number) }
    )
  }

  for card in 0..50 { taps.append(random_taps(edit rng, "card{card}", arrivals)) }

  rng.shuffle(edit arrivals)
  if rng.below(2) == 0 { arrivals.truncate(arrivals.size * 4 / 5) }

  rng.shuffle(edit taps)
  Sample {
    arrivals,
    taps,
    limits: if rng.below(3) == 0 { Limits {} } else { random_limits(edit rng) },
  }
}

pub fn pick<T: Copy>(edit rng: Rng, choices: [T]) -> T { choices[rng.below(choices.size)] }

fn random_limits(edit rng: Rng) -> Limits {
  Limits {
    max_walk: pick(edit rng, [0, 30, 499, 500, 1000, 5000]),
    walk_speed: pick(edit rng, [1, 30, 71, 500]),
    margin: pick(edit rng, [0s, 1m, 5m]),
    patience: pick(edit rng, [0s, 3m, 2h]),
    max_wait: pick(edit rng, [0s, 20m, 1h, 48h]),
    max_ride: pick(edit rng, [0s, 4m, 40m, 3h, 48h]),
    tap_slack: pick(edit rng, [0s, 15s, 59s, 1m, 5m]),
  }
}

// Runs that keep to a few paths give riders buses to let pass, and branches to change between.
fn regular_run(edit rng: Rng, number: Int) -> List<ArrivalRow> {
  (route, path) =
    pick(edit rng, [("A", "a1 b1 d1"), ("A", "a1 b1 d4"), ("B", "d1x d2 d4"), ("C", "d2 d4 g4")])
  var rows = List<ArrivalRow>(), time = at("8:00") + 1m * rng.below(60)
  for stop in path.words() {
    rows.push(ArrivalRow {
      run_id: "{route}{number}",
      route_id: route,
      stop_id: stop,
      arrival_time: time,
    })

    time += 1m * rng.below(5)
  }

  rows
}

fn random_run(edit rng: Rng, number: Int) -> List<ArrivalRow> {
  route = ["A", "B", "C"][rng.below(3)]
  var rows = List<ArrivalRow>(), time = at("8:00") + 1m * rng.below(80)
  for _ in 0..1 + rng.below(7) {
    stop: Text = if rng.below(5) == 0 and rows.last() is some(last) {
      last.stop_id
    } else {
      corners[rng.below(corners.size)]
    }

    rows.push(ArrivalRow {
      run_id: "{route}{number}",
      route_id: route,
      stop_id: stop,
      arrival_time: time,
    })

    time += if rng.below(8) == 0 {
      pick(edit rng, [40m, 2h, 3h, 3h + 1s, 24h])
    } else {
      1m * rng.below(5)
    }
  }

  rows
}

fn random_taps(edit rng: Rng, card: Str, arrivals: [ArrivalRow]) -> List<TapRow> {
  var rows = List<TapRow>()
  for _ in 0..rng.below(8) {
    stays_on = rng.below(4) == 0
    same_run = arrivals.filter(each => stays_on and rows.last()?.run_id == each.run_id)
    arrival = pick(edit rng, if same_run.is_empty() { arrivals } else { same_run[..] })
    offset = if rng.below(4) == 0 {
      pick(edit rng, [-30m - 1s, -30m, -16s, -15s, 30m, 30m + 1s])
    } else {
      1m * (rng.below(3) - 1)
    }

    row = TapRow {
      card_id: card,
      tap_time: arrival.arrival_time + offset,
      run_id: arrival.run_id,
      stop_id: if rng.below(2) == 0 { arrival.stop_id } else { none },
    }

    rows.push(match rng.below(24) {
      0 => TapRow { ..row, run_id: none }
      1 => TapRow { ..row, run_id: "X9" }
      2 => TapRow { ..row, stop_id: "z9" }
      3 => TapRow { ..row, stop_id: corners[rng.below(corners.size)] }
      4 | 5 if rows.last() is some(last) => TapRow {
        ..last,
        tap_time: last.tap_time + 1m * rng.below(3),
      }
      else => row
    })
  }

  rows
}
