# Notes

## Rules that must always hold
1. An inferred exit, even one for home, is a recorded arrival of the run boarded, later than the
   ride's first tap and stop, and at most `--max-ride` after its last tap. It leaves time to walk to
   the rider's next boarding.
2. A ride with no plausible exit stays unknown, and a ride that has one gets one.
3. A tap that matches a recorded arrival is never put at an unrecorded one.
4. Every tap is counted in exactly one journey, and no journey mixes two cards. The district totals
   add up to all the journeys and all the taps, unknown ones included.
5. Time spent on an errand is never reported as the cost of a transfer.
6. A rider is only said to have let a bus pass at a recorded arrival where they could have caught it.
7. A change within a route isn't called an errand just for that, when it took the rider more than a
   walk from everywhere that their first bus stopped.
8. A period never changes or splits a journey. Periods that between them cover all time once add up
   to the whole, in journeys, taps and transfer time, row by row.
9. Each origin's estimates add up to exactly its journeys. A known pair's estimate is never below its
   own journeys, and is less than one away from those plus its exact share.
10. `--assume-home` never changes an exit that's known without it, which taps make up a journey, or
    any transfer or errand. So for the signs of an errand (rule 7 too) and the buses let pass, a ride
    with an exit for home still counts as having none.

## Other rules
These are the ones that neither SPEC.md nor README.md gives.

### Reading the files
- Spaces around a cell are dropped. A row of over 1 MiB is refused, as a quote that was never closed.
- An arrival at an unlisted stop is refused, and so is a stop that's listed twice.
- An arrival that's listed twice counts once, but a tap counts each time that it's listed.
- A stop that a run reports several times in a row was reached at the first of those times. The 3
  hours after which its id starts another run count from then, even if the bus kept reporting the stop.

### Where a tap was made
- A tap with no stop is at its run's first stop if the run hadn't begun. A tap that names a stop is at
  the arrival that it would get with none, if that's at its stop, or else at the run's visit there
  that's nearest in time.
- The arrival always has to be within 30 minutes of the tap. So those who board a bus that has stood
  for longer match no run, even if it kept reporting the stop.
- An unrecorded arrival comes after every recorded one up to its tap's time. Two taps at one such
  stop, with no recorded arrival between, are at the same arrival. Nothing else counts it as one, not
  even the signs of an errand.
- A tap that matches no run is a journey of its own. If it names a listed stop, that gives it an
  origin, and the ride before it an exit.

### Rides
- A card's next tap on the same run, at the same arrival or a later one, repeats the one before. Apart
  from README.md's loop, there are two exceptions. It's a new ride if the bus has come back to the
  same stop. It's also one if it's over `--max-ride` later, and the likeliest exit is before it, or
  there's none.
- A ride begins at its first tap. The next boarding is always the card's very next ride, however many
  days later that is. If it's on the same run at an earlier arrival, no exit leaves time to walk to it.

### Periods and service days
- A period goes by what the zone's clocks showed at the tap. So an hour that they repeat is in it
  both times, and one that they skip has no taps.
- If the clocks go back over `--day-start`, the earlier service day resumes. Its first and last rides
  are those of both its parts together.
- `--hours` takes no notice of the service day. `--days sat --hours 22:00-04:30` has Saturday's
  04:00 to 04:30, and its 22:00 to Sunday's 04:00.
- A wrong `--zone` or `--day-start` is refused even with no period. The names of zones and days are
  case-sensitive, and a day that's listed twice counts once.

### Output
- District pairs are listed by their journeys, with unknown ends last. Ties go by name, as do those
  between transfers.
- In CSV, what's unknown is blank, including a run or a stop that matched nothing. Ids are written as
  they were read, even if a spreadsheet would take one for a formula.
- A time that's outside the years 0 to 9999 in UTC is written as the nearest end of that range.
- `--csv transfers` has whole seconds. Each row's times are rounded down as they're written.
- In `--csv taps`, `line` is the tap's line in its file, and `ride` counts within the journey. A ride
  with repeated taps has its exit on the last, and `repeat` in the `then` column of the others.
