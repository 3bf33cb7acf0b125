# Notes

## Open questions
- **Can a rider let a bus pass before they tap on their way off?** That exit has the arrival's time,
  so the walk, the wait and the buses let pass all count from then. A rider whose bus arrives at 08:20,
  and who taps on it at 08:26, is taken to have been able to catch one at 08:23 (rule 7). It only
  matters when that tap comes later than the arrival plus the walk and `--margin`.

## Rules that must always hold
1. An inferred exit is a recorded arrival of the run boarded, later than the ride's first tap and
   stop, and at most `--max-ride` after its last tap.
2. An inferred exit, even one for home, leaves time to walk to the rider's next boarding.
3. A ride with no plausible exit stays unknown, and a ride that has one gets one.
4. Every tap is counted in exactly one journey, and no journey mixes two cards.
5. The district totals add up to all the journeys and all the taps, unknown ones included.
6. Time spent on an errand is never reported as the cost of a transfer.
7. A rider is only said to have let a connection pass if they could have caught it.
8. A change within a route isn't called an errand just for that, when it took the rider more than a
   walk from everywhere that their first bus stopped.
9. A period never changes or splits a journey. Periods that between them cover all time once add up
   to the whole, in journeys, taps and transfer time, row by row.
10. An estimate neither makes nor loses a journey: each origin's estimates add up to exactly its
    journeys.
11. A known pair's estimate is never below its own journeys, and is less than one away from those
    plus its exact share.
12. `--assume-home` never changes an exit that's known without it, which taps make up a journey, or
    any transfer or errand. Without it, no exit is assumed.
13. A tap that matches a recorded arrival is never put at an unrecorded one, and an unrecorded one is
    never an exit or a bus let pass.

## Other rules
- A run's arrivals are ordered by time, and equal times keep the file's order. So do a card's taps.
- A run's id can come back: an arrival over 3 hours after it last reached a stop starts another run,
  even if the bus kept reporting that stop in between.
- An id that's on two routes is refused, as is an arrival at an unlisted stop or a stop listed twice.
- A stop that a run reports several times in a row was reached at the first of those times. An
  arrival that's listed twice counts once, but a tap counts each time that it's listed.
- A tap with no stop is at the last stop that its run had reached, allowing `--tap-slack` for a slow
  clock, or at the first if the run hadn't begun. So is a tap that names that stop. One that names
  another is at the run's visit there that's nearest in time. Either way, the arrival has to be
  within 30 minutes of the tap. So those who board a bus that has stood for longer match no run, even
  if it kept reporting the stop.
- A tap that names a stop, and matches no arrival, is still on its run if a tap with no stop would
  match, and some run of that route is recorded at that stop. For that tap, the bus reached the stop at
  the tap's time, after every arrival up to then. Two such taps at one stop, with no recorded arrival
  between, are at the same arrival. Nothing else counts it as one, not even the signs of an errand.
- If a card's next tap is on the same run at an earlier arrival, no exit leaves time to walk to it.
- A tap that matches no run is a journey of its own. If it names a listed stop, that gives it an
  origin, and the ride before it an exit. A tap that names an unlisted stop matches nothing.
- A card's next tap on the same run, at the same arrival or a later one, repeats the one before. But
  it's a new ride if the bus has come back to the same stop. It's also one if the likeliest exit is
  before it, and the bus called in between somewhere over `--max-walk` from its stop. And it's one if
  it's over `--max-ride` later, and the likeliest exit is before it, or there's none.
- A ride begins at its first tap. Every tap in it is counted, whether it's for a companion or a slip.
- The next boarding is always the card's very next ride, however many days later that is.
- Spaces around a cell are dropped. A row of over 1 MiB is refused, as a quote that was never closed.
- District pairs are listed by their journeys, with unknown ends last. Ties go by name, as do those
  between transfers.
- In CSV output, times are in UTC, and what's unknown is blank, including a run or a stop that
  matched nothing. Ids are written as they were read, even if a spreadsheet would take one for a
  formula.
- A time that's outside the years 0 to 9999 in UTC is written as the nearest end of that range.
- `--csv transfers` has whole seconds. Each row's times are rounded down as they're written.
- In `--csv taps`, `line` is the tap's line in its file, and `ride` counts within the journey. A ride
  with repeated taps has its exit on the last, and `repeat` in the `then` column of the others.
- A period goes by what the zone's clocks showed at the tap. So an hour that they repeat is in it
  both times, and one that they skip has no taps.
- `--hours` takes no notice of the service day. `--days sat --hours 22:00-04:30` has Saturday's
  04:00 to 04:30, and its 22:00 to Sunday's 04:00.
- A wrong `--zone` or `--day-start` is refused even with no period. The names of zones and days are
  case-sensitive, and a day that's listed twice counts once.
- `--estimate` is allowed with `--csv taps` and `--csv transfers`, and changes nothing there.
- An exit for home is the best of those that keep rule 2. The walk to the next boarding may be over
  `--max-walk`. If the next tap's stop is unknown, the exit just can't be later than that tap.
- An exit for home is no evidence of where a change took the rider (rule 8). For the signs of an
  errand and the buses let pass, that ride's exit is still unknown.
- If the clocks go back over `--day-start`, the earlier service day resumes. Its first and last rides
  are those of both its parts together.
