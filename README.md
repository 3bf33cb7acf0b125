# Where Riders Got Off

Bus riders tap a card when they board, and leave no record when they get off. This command
estimates each exit from the card's next boarding, links rides into journeys, and reports the totals
between districts and the transfers that cost riders the most time.

    stet build -o tmp/riders
    tmp/riders example/stops.csv example/arrivals.csv example/taps.csv

After a count of the taps, rides, errands and unknown exits, that prints:

    Journeys between districts
    From        To          Journeys  Taps
    Westside    Downtown           2     2
    Westside    Northfield         2     5
    Downtown    (unknown)          2     2
    Northfield  (unknown)          2     3
    (unknown)   (unknown)          1     1

    Transfers that cost riders the most time, in minutes
    Off                          On                           Transfers  Total  Mean walk  Mean wait  Let pass
    1 at Market Square [market]  2 at Station [station]               2     38        1.6       17.5         1
    2 at Station [station]       1 at Market Square [market]          1      6        1.6        4.5         0

A transfer costs the time from getting off to the next tap. "Let pass" counts the transfers on which
the rider let a useful bus go by. Each table has up to `--top` rows (20), and one for the rest.

For a whole table as CSV, add `--csv districts`, `--csv transfers` or `--csv taps`. The last has a
row for every tap, with its journey, its exit or why it has none, and the runs that the rider let
pass, as in [example/inferred.csv](example/inferred.csv).

## Choosing a period
For the weekday morning peak, give it all the taps, and add:

    --zone America/Toronto --days mon,tue,wed,thu,fri --hours 07:00-09:00

| Option | Meaning |
|-|-|
| `--dates 2027-01-04..2027-01-08` | Both ends are included. One date alone will do. |
| `--days sat,sun` | Any of `mon`, `tue`, `wed`, `thu`, `fri`, `sat` and `sun`, in any order. |
| `--hours 07:00-09:00` | The start is included, and the end isn't. `22:00-02:00` runs over midnight, and `22:00-00:00` up to it. The ends have to differ. |
| `--zone America/Toronto` | The time zone whose clocks these go by, summer time included, whatever offsets the files use. |
| `--day-start 04:00` | The start of the service day, which is 04:00 by default. For `--dates` and `--days`, a tap that's earlier on the clock belongs to the date before. |

Any of the first three sets a period, and needs `--zone`. Each is refused if it's given twice, so for
both peaks, run the command once for each. The last two change nothing alone, and CSV times stay in
UTC. The zones' rules are built in (IANA's 2026f), so if yours changes its rules, build the command
again with a newer Stet.

A journey is in the period if its first tap meets every option that's given. It then counts whole,
with its taps, rides, transfers and the errand that ends it, however late they come. Exits and
journeys are still inferred from all the taps, so don't cut the file down.

The counts and tables cover only the period's journeys, and "cards" are those that have one. The
counts end with the journeys and taps outside the period. `--csv taps` prints just the period's
journeys, with the rows and numbers that they have in the whole table. Periods that cover all time
once add up to the whole, except that transfer times are rounded as they're written.

## Sharing out unknown destinations
`--estimate` adds a last column to the district table: "Estimated" in the report, and
`estimated_journeys` in CSV. Each origin's journeys with no destination are shared among its known
destinations, in proportion to their journeys from there. With a period, only its journeys count.
The option is allowed with the other tables, and changes nothing in them.

Each share is rounded down, and those left over go one each to the largest remainders. A tie goes to
the destination with more journeys, and then to the first by name. A known pair's estimate is its own
journeys plus what it got, and the row that was shared out has 0. A row whose origin is unknown, or
has no known destination, keeps its own journeys.

**The estimate assumes that unknown journeys go where known ones do,** so it's poor where few are
known, as on the data's last evening.

## Assuming that the day's last ride goes home
With only one day's taps, no card's last ride has an exit. To give it one, add:

    --assume-home --zone America/Toronto

That sets no period. A ride belongs to the service day of its first tap, by `--zone` and
`--day-start`. A card's home for the day is the stop where its first ride of that day began, and it
has none if that stop is unknown.

Only the day's last ride is tried, and only if it's on a known run and neither try gave it an exit, for
whatever reason. Its exit is picked as in [How it decides](#how-it-decides), but has to be within
`--max-walk` of home, and closer to home than the stop of the ride's last tap, or on the second try
its first. It's the walk home that counts twice, and a tie goes to the earlier stop. If the card taps
again, the exit still has to leave time to walk there, however far that is. With no such exit, the
ride keeps the reason that it had.

The exit gives its journey a destination, also in periods and estimates. The report counts it under
"exits inferred", and again in "of those, assumed to lead home". In `--csv taps`, its `then` is
`home`. Known exits, each journey's taps, transfers and errands stay as they are without the option.

**This is an assumption, and it's wrong for night workers,** whose first ride of a service day
begins at work. It's also wrong for anyone who doesn't end the day where they began it.

## Input
Three CSV files in UTF-8, with headers that repeat no name. Columns can be in any order, and other
columns are ignored. Rows can be in any order too, unless their times are equal.

| File | Columns | Optional |
|-|-|-|
| Stops | `stop_id`, `stop_lat`, `stop_lon`, `district` | `stop_name` |
| Arrivals | `run_id`, `route_id`, `stop_id`, `arrival_time` | |
| Taps | `card_id`, `tap_time`, `run_id` (may be blank) | `stop_id` |

A run is one trip of one vehicle. Its id can be used again after a break of over 3 hours, but any
sooner and both trips are taken for one. `--max-ride` keeps exits from going far into the later one,
but **an id that's used again sooner than that limit can still put an exit on the wrong trip.** The
signs of an errand look at both trips, whatever the limit. An id that's in use for weeks with no
break also makes its taps much slower to work out.

Times need an offset, as in `2027-01-04T08:00:00-05:00`. A card's last ride has no next boarding and
its exit stays unknown, so give several days at once, with card ids that stay the same, or else use
`--assume-home`.

**If your taps are cut to the minute, add `--tap-slack 59s`,** or many that name no stop will land a
stop early. Such a tap is put at the last stop that its bus had reached by the tap's time plus this
slack, which allows for a slow clock. It's 15s by default, has to be from 0s to 5m, and moves no tap's
time. Too much puts taps a stop late, and so can 59s where a bus reaches two stops in one minute.

**If two of a run's arrivals have the same time, list them in the order that the bus made them,**
since no stop sequence is read, and the file's order is all that says which came first. Neither is
ever the exit for a rider who boarded at the other. But a tap at that time that names no stop is put
at the one listed last, and the order can decide where a bus ended or whether it was let pass. A
card's taps with the same time also keep the file's order.

The exit code is 1 for a row that can't be used, with its file and line, 2 for a wrong option or a
file that can't be read, and 3 if output was lost. Ten million taps took about 14 s and 500 MB.

## How it decides
Distances are straight lines. The options' defaults are in parentheses. They haven't been checked
against a survey of real riders.

**If an arrival is missing,** a tap that names that stop is still put on its run, provided that a tap
with no stop would match the run, and some run of that route is recorded at the stop. For that tap
alone, the bus reached the stop at the tap's time. That's never an exit or a bus let pass, so a rider
who got off there is given another stop, or none. A tap that names no stop is put at the one before.

**An exit is plausible** if the run reached it later than both the boarding stop and the tap, and it's:
- reached at most `--max-ride` (2h) after the ride's last tap,
- within `--max-walk` meters (800) of the next boarding,
- closer to the next boarding than the stop of the ride's last tap, and
- early enough to walk there at `--walk-speed` meters a minute (70), by the next tap and by the time
  that its bus reached the following stop.

Of those, it picks the one with the earliest arrival plus twice the walk, since riders would rather
ride than walk.

If there's none, **a second try** allows for a rider who tapped again on the way off. The last tap's
own arrival is the exit, if it would be plausible had the ride's first tap been its only one, and the
card's next tap isn't on the same run. The walk, the wait and the buses let pass then count from the
bus's arrival, even if the last tap came later, since the rider could have got off then. Otherwise the
exit is unknown and the journey ends. The reason comes from the first try, and is `too_long` if that
would have found one but for `--max-ride`.

**A second tap on the same run** is usually part of the same ride, as for a companion. But a rider
may cut across a loop on foot, and board the same bus again. So it's a new ride if the likeliest exit
is before that tap's stop, and the bus called in between somewhere over `--max-walk` from that stop.
**Smaller loops are missed,** since they look like a slow bus. NOTES.md has the other rules for repeats.

**A connection was let pass** if it reached the boarding stop before the rider's bus and by their
tap, at least `--margin` (2m) after they could have walked there, and went on to reach their exit
sooner. If that exit is unknown, it has to be on their route and reach their bus's last stop sooner.

**A wait over `--max-wait` (1h) is a stay,** and ends the journey. A shorter one is **an errand,**
which ends it too, if any of these holds. Otherwise it's **a transfer.**
- The rider turned back: from where one of the journey's rides began, the way to the next ride's
  exit is over three times the direct distance. If that exit is unknown, it's enough that the bus
  went on to such a stop within a walk of that beginning.
- They boarded more than `--patience` (10m) after a connection that they let pass.
- They left a bus that was going further, and boarded the same route again. That isn't a sign if the
  next ride's exit is known, and is over `--max-walk` from every stop of the run that they left,
  earlier or later, as when they change to another branch.

An errand that fits into the wait for the first bus onward looks the same as a transfer.

## What's proved, and what's tested
The proofs begin with rows that have been read, and end with a table's rows before they're written
out. They hold for all data and limits, provided that the program doesn't stop on a failed check.
They take the distances and a zone's offsets from UTC as given. The exits that `--assume-home` adds
come under "Exits for home", and not under the rules before it.

Proved:
- **Runs.** A run has only the arrivals recorded under its id, in order of time and at most 3 hours
  from one to the next. No arrival is lost, except that repeated reports of a stop are merged.
- **Boardings.** A tap is only matched to a recorded arrival that has its run id and any stop that it
  names, and is within 30 minutes. It gets the one that NOTES.md's rule gives, if there is one.
  Otherwise it's put on its run exactly when the rule above for a missing arrival says so.
- **Exits.** An inferred exit is a recorded arrival of the run boarded, later than the ride's first
  tap and stop, and at most `--max-ride` after its last tap. It leaves time to walk to the next
  boarding, by its tap and before that bus is at a later stop. A ride gets the best plausible exit
  after its last tap, or else the one that the second try allows, and otherwise stays unknown. The
  reason is then `too_long` exactly when only `--max-ride` left the first try without one.
- **Journeys.** Every tap is kept under its own card, and is in exactly one of that card's journeys.
- **Repeated taps.** Taps share a ride exactly when NOTES.md's rule for repeats says so. Two taps in a
  row that are over `--max-ride` apart share one only if the bus reached the second tap's stop within
  that limit. Nobody is said to get off a bus and back on, except at a later arrival. If the two taps
  are within `--max-ride`, the bus also has to have been over `--max-walk` from there since the exit.
- **Transfers.** If a ride has an exit and the next tap matches a run, the wait is a stay, an errand
  or a transfer by the rules above. Otherwise it's unknown. A journey goes on only through transfers,
  and a transfer's walk and wait run from its exit to the next tap. Boarding the same route is never
  given as the sign of an errand when the next exit is known, and is over `--max-walk` from every stop
  of the first run.
- **Connections let pass.** On a transfer or an errand, a bus is noted exactly when it meets the rule
  above, so the rider could have caught it, and none is missed. None is noted on any other wait.
- **Exits for home.** A ride gets one exactly when the rule above gives it one, and none is better.
  (A ride's service day is proved for local dates in the years 0 to 9999.) It's a recorded arrival of
  the run boarded, later than the ride's first tap and stop, at most `--max-ride` after the last tap,
  and leaves time to walk to any next boarding.
  Assuming them changes no known exit, journey's taps, transfer or errand. If they aren't asked for,
  the journeys are just those above.
- **Periods.** A journey is in a period exactly when its first tap meets the rule above, for taps
  whose local date and service day are in the years 0 to 9999. The totals below have just those
  journeys, whole, and as they're inferred with no period. All other journeys and taps are counted as
  outside it. Periods that cover all time once add up to the whole, in each row's journeys, taps,
  walk and wait, before times are rounded.
- **District totals.** Every journey and its taps are counted once, under the districts of its first
  tap and its last exit. The ranking has one row for each pair, and the report's rows add up to all
  the journeys and taps, whatever `--top` is.
- **Estimates.** Each origin's estimates add up to exactly its journeys. A known pair's is never below
  its own journeys, and is less than one away from those plus its exact share. The row that was shared
  out has 0. A row whose origin is unknown, or has no known destination, keeps its journeys. The
  report's row for the rest adds up its estimates.
- **Transfer totals.** Each row has the count, walk, wait and "let pass" of just the transfers made
  there, and nothing from an errand or a stay. (A sum of times stops at about 36,000 years.) The
  ranking keeps every row, costliest first, and the report's rows count every transfer.

Checked as it runs: indexes, counts that might overflow, that no walk or wait is negative, and that
every row to be estimated has a journey.

Only tested:
- Reading the files and the options, passing each row on, measuring distances, and the exit codes.
- Writing the report and the CSV tables, including all the rows of `--csv taps` and which of them a
  period prints, a transfer's names, the minutes and "let pass" in the row for the rest, and the
  opening counts.
- Which of an estimate's shares are rounded up, including ties.
- The reason that's given for an errand or an unknown exit, apart from what's said above of
  `too_long` and the same route.
- The order of the district pairs and of the buses let pass, and how ties are broken.
- That an arrival that's listed twice changes nothing.
- That it all fits together. For random towns, limits and periods, with and without estimates and
  exits for home, the report and all three CSV tables are compared with a slow model that starts from
  the same rows. It shares the zones' rules, and the code for stops and distances, which test/city.py
  checks by another formula.
- Accuracy. In the simulated city of test/city.py, 89% of rides get an exit, 97% of transfers are
  found, and 94% of errands end a journey. Its riders mostly board again where they got off, and its
  records have no gaps, so expect less from real data. Its count of journeys rises by under 2% if a
  tenth of arrivals are lost and taps name their stops, if taps are cut to the minute and have
  `--tap-slack 59s`, or if a tenth of rides end with another tap.
