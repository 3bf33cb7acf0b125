# Where Riders Got Off

Bus riders tap a card when they board, and leave no record when they get off. This command is for a
transit authority that wants to know where they went. It estimates each ride's exit from the card's
next boarding, and links rides into journeys, telling transfers from short errands. It then reports
the totals between districts, and the transfers that cost riders the most time.

Its answers are estimates, so read the [known limits](#known-limits) before you rely on them.

## Running it
Build the command, and give it your stops, arrivals and taps. This runs it on the small example:

    stet build -o tmp/riders
    tmp/riders example/stops.csv example/arrivals.csv example/taps.csv

It prints:

     5  cards
    13  taps
    12  rides
     9  journeys
     3  transfers
     1  errands: the rider turned back
     1  errands: the rider let a connection pass, and stayed on
     7  exits inferred
     1  exits unknown: the tap matches no recorded run
     4  exits unknown: the card has no later tap

    Journeys between districts
    From        To          Journeys  Taps
    Westside    Downtown           2     2
    Westside    Northfield         2     5
    Downtown    (unknown)          2     2
    Northfield  (unknown)          2     3
    (unknown)   (unknown)          1     1

    Transfers that cost riders the most time, in minutes
    Off                          On                           Transfers  Total  Mean walk  Mean wait  Let pass
    1 at Market Square [market]  2 at Station [station]               2     38        1.6       17.5         1
    2 at Station [station]       1 at Market Square [market]          1      6        1.6        4.5         0

A transfer costs the time from getting off to the next tap. "Let pass" counts the transfers on which
the rider let a useful bus go by. Each table has up to `--top` rows (20), and one for the rest. Here
and below, an option's default is in parentheses. `--help` lists them all.

For a whole table as CSV, add `--csv districts`, `--csv transfers` or `--csv taps`. The last has a
row for every tap, with its journey, its exit or why it has none, and the runs that the rider let
pass, as in [example/inferred.csv](example/inferred.csv). Times in CSV are always in UTC.

The exit code is 1 for a row that can't be used, with its file and line, 2 for a wrong option or a
file that can't be read, and 3 if output was lost. Ten million taps took under 15 s and about 500 MB.

## The input files
The three files are CSV in UTF-8, with headers that repeat no name. Columns can be in any order, and
other columns are ignored. Rows can be in any order too, unless their times are equal.

| File | Columns | Optional |
|-|-|-|
| Stops | `stop_id`, `stop_lat`, `stop_lon`, `district` | `stop_name` |
| Arrivals | `run_id`, `route_id`, `stop_id`, `arrival_time` | |
| Taps | `card_id`, `tap_time`, `run_id` (may be blank) | `stop_id` |

A run is one trip of one vehicle, and its arrivals are the times when it really reached its stops.
Times need an offset, as in `2027-01-04T08:00:00-05:00`. As you prepare the files:

- **Give several days at once,** with card ids that stay the same. A card's last ride has no next
  boarding, so its exit stays unknown unless you use `--assume-home`.
- **Column names are case-sensitive.** In the taps, a column named `Stop_ID` is silently ignored.
- **Leave "no stop" blank.** A tap that names an unlisted stop, such as `0`, loses its run too.
- **Use a run's id again only after a break of over 3 hours,** or both trips are taken for one. It
  can never come back on another route, and a file where it does is refused.
- **If two of a run's arrivals have the same time, list them in the order that the bus made them.** No
  stop sequence is read, so the file's order is all that says which came first. A card's taps with
  the same time also keep the file's order.
- **If your taps are cut to the minute, add `--tap-slack 59s`,** or many that name no stop will land
  a stop early.

## How it decides

### Where a rider got on
Each tap is matched to an arrival of its run. One that names no stop is put at the last stop that its
bus had reached by the tap's time plus `--tap-slack` (15s), which allows for a slow clock. The slack
has to be from 0s to 5m, and moves no tap's time.

If an arrival is missing, a tap that names that stop is still put on its run, provided that a tap
with no stop would match the run, and some run of that route is recorded at the stop. For that tap
alone, the bus reached the stop at the tap's time.

### Where they got off
A ride is one rider's time on one bus. It can have several taps, as when they pay for a companion.
The command makes up to two tries at each ride's exit.

**The first try** looks at the stops after the ride's last tap. An exit is plausible if the run
reached it later than both that tap and its stop, and it's:
- reached at most `--max-ride` (2h) after that tap,
- within `--max-walk` meters (800) of the next boarding,
- closer to the next boarding than that tap's stop is, and
- early enough to walk there at `--walk-speed` meters a minute (70), by the next tap and by the time
  that its bus reached the following stop.

Of those, it picks the one with the earliest arrival plus twice the walk, since riders would rather
ride than walk. A tie goes to the earlier stop.

If there's none, **the second try** allows for a rider who tapped again on the way off. The last tap's
own arrival is the exit, if it would be plausible had the ride's first tap been its only one, and the
card's next tap isn't on the same run. The walk, the wait and the buses let pass then count from the
bus's arrival, even if the last tap came later, since the rider could have got off then.

If neither try finds an exit, it's unknown and the journey ends. The reason comes from the first try,
and is `too_long` if that would have found one but for `--max-ride`.

**A second tap on the same run** is usually part of the same ride. But a rider may cut across a loop
on foot, and board the same bus again. So it's a new ride if the likeliest exit is before that tap's
stop, and the bus called in between somewhere over `--max-walk` from that stop. [NOTES.md](NOTES.md)
has the finer rules for matching taps and for repeats.

### Transfers, errands and stays
Between two rides, a rider walks to the next boarding and then waits.

**A connection was let pass** if it reached the boarding stop before the rider's bus and by their
tap, at least `--margin` (2m) after they could have walked there, and went on to reach their exit
sooner. If that exit is unknown, it has to be on their route and reach their bus's last stop sooner.

**A wait over `--max-wait` (1h) is a stay,** and ends the journey. A shorter one is **an errand,**
which ends it too, if it shows any of these signs. Otherwise it's **a transfer.**
- The rider turned back: from where one of the journey's rides began, the way to the next ride's
  exit is over three times the direct distance. If that exit is unknown, it's enough that the bus
  went on to such a stop within a walk of that beginning.
- They boarded more than `--patience` (10m) after a connection that they let pass.
- They left a bus that was going further, and boarded the same route again. That isn't a sign if the
  next ride's exit is known, and is over `--max-walk` from every stop of the run that they left,
  earlier or later, as when they change to another branch.

## Choosing a period
For the weekday morning peak, give it all the taps, and add:

    --zone America/Toronto --days mon,tue,wed,thu,fri --hours 07:00-09:00

| Option | Meaning |
|-|-|
| `--dates 2027-01-04..2027-01-08` | Both ends are included. One date alone will do. |
| `--days sat,sun` | Any of `mon`, `tue`, `wed`, `thu`, `fri`, `sat` and `sun`, in any order. |
| `--hours 07:00-09:00` | The start is included, and the end isn't. `22:00-02:00` runs over midnight, and `22:00-00:00` up to it. The ends have to differ. |
| `--zone America/Toronto` | The time zone whose clocks these go by, summer time included, whatever offsets the files use. |
| `--day-start 04:00` | The start of the service day, which is 04:00 by default. For `--dates` and `--days`, a tap that's earlier on the clock belongs to the date before. |

Any of the first three sets a period, and needs `--zone`. Each is refused if it's given twice, so for
both peaks, run the command once for each. The last two change nothing alone.

A journey is in the period if its first tap meets every option that's given. It then counts whole,
with its taps, rides, transfers and the errand that ends it, however late they come. Exits and
journeys are still inferred from all the taps, so **don't cut the file down.**

The counts and tables cover only the period's journeys, and "cards" are those that have one. The
counts end with the journeys and taps outside the period. `--csv taps` prints just the period's
journeys, with the rows and numbers that they have in the whole table. Periods that cover all time
once add up to the whole, except that transfer times are rounded as they're written.

## Sharing out unknown destinations
`--estimate` adds a last column to the district table: "Estimated" in the report, and
`estimated_journeys` in CSV. Each origin's journeys with no destination are shared among its known
destinations, in proportion to their journeys from there. With a period, only its journeys count.
The option is allowed with the other tables, and changes nothing in them.

Each share is rounded down, and those left over go one each to the largest remainders. A tie goes to
the destination with more journeys, and then to the first by name. A known pair's estimate is its own
journeys plus what it got, and the row that was shared out has 0. A row whose origin is unknown, or
has no known destination, keeps its own journeys.

## Assuming that the day's last ride goes home
With only one day's taps, no card's last ride has an exit. To give it one, add:

    --assume-home --zone America/Toronto

That sets no period. A ride belongs to the service day of its first tap, by `--zone` and
`--day-start`. A card's home for the day is the stop where its first ride of that day began, and it
has none if that stop is unknown.

If the day's last ride is on a known run and has no exit, for whatever reason, it gets
[both tries](#where-they-got-off) again, with home in place of the next boarding. So its exit has to be
within `--max-walk` of home, and closer to home than the tap's stop, and it's the walk home that counts
twice. If the card taps again, the exit still has to leave time to walk there, however far that is.
If that tap's stop is unknown, the exit just can't be later than the tap. With no such exit, the ride
keeps the reason that it had.

The exit gives its journey a destination, also in periods and estimates. The report counts it under
"exits inferred", and again in "of those, assumed to lead home". In `--csv taps`, its `then` is
`home`. Known exits, each journey's taps, transfers and errands stay as they are without the option.

## Known limits
What it assumes:
- **The defaults haven't been checked against a survey** of real riders. Distances are straight lines.
- **`--estimate` assumes that unknown journeys go where known ones do,** so it's poor where few are
  known, as on the data's last evening.
- **`--assume-home` is wrong for night workers,** whose first ride of a service day begins at work.
  It's also wrong for anyone who doesn't end the day where they began it.
- **The zones' rules are built in** (IANA's 2026f). If yours changes its rules, build the command
  again with a newer Stet.

What it can mistake:
- **An errand that fits into the wait for the first bus onward looks the same as a transfer.**
- **Errands are less sure before a card's last ride,** since its exit isn't known, and `--assume-home`
  doesn't help. A quick change to a loop or another branch can be called an errand, and so can a
  forced change from a bus that goes on to its layover bay. A real errand can be priced as a transfer
  if the buses let pass were on another route.
- **They're also less sure around standing buses and spurs.** A bus that's already standing at the
  stop is never let pass, while one that first goes the other way along a spur can be.
- **A round trip can be missed, or cut at the wrong stop.** On a single run, it can be taken for one
  ride that ends where it began. Over several routes, the errand can be put at a later change, and the
  real one priced as a transfer.
- **A walk across a small loop is missed,** if the bus stays within `--max-walk`, since that looks
  like a slow bus.

What flawed records cost:
- **A missing arrival is never an exit or a bus let pass,** so a rider who got off there is given
  another stop, or none. A tap there that names no stop is put at the one before.
- **Too much `--tap-slack` puts taps a stop late,** and so can 59s where a bus reaches two stops in one
  minute.
- **Of two arrivals with the same time, neither is ever the exit** for a rider who boarded at the
  other. A tap at that time that names no stop is put at the one listed last, and their order can
  decide where a bus ended or whether it was let pass.
- **An id that's used again sooner than `--max-ride` can put an exit on the wrong trip.** The limit
  only keeps exits from going far into the later one. Whenever two trips are taken for one, the signs
  of an errand look at both.
- **An id that's in use for weeks with no break** makes its taps much slower to work out.

## What's proved, and what's only tested
In short, the rules that turn taps into exits, journeys and totals are proved. Reading the files and
writing the output are only tested, and so is how near the answers come to what riders really did.

### Proved
The proofs begin with rows that have been read, and end with a table's rows before they're written
out. They hold for all data and options, provided that the program doesn't stop on a failed check.
They take the distances and a zone's offsets from UTC as given.

Runs and taps:
- A run has just the arrivals recorded under its id, in order of time and with no gap over 3 hours.
  None is lost, except that repeated reports of a stop are merged.
- Each tap is matched to the arrival that the rules give it, if there is one.
- Taps share a ride exactly when the rules for repeats say so.
- Every tap is in exactly one journey, which is its own card's.

Exits:
- A ride gets the exit that the two tries give it, and otherwise stays unknown. The reason is
  `too_long` exactly when the rule above says so.
- With `--assume-home`, a ride gets an exit for home exactly when that rule gives it one. No known
  exit, journey's taps, transfer or errand changes. Without it, no exit is assumed.
- Every exit is a recorded arrival of the run boarded. It's later than the ride's first tap and stop,
  and at most `--max-ride` after its last tap.
- Every exit leaves time to walk to the next boarding, by its tap and before that bus is further on.
- An exit toward the next boarding never takes a rider off a bus and back on, except at a later
  arrival. For taps within `--max-ride`, the bus also has to have been over `--max-walk` from there.

Transfers, which take no account of exits for home:
- If a ride has an exit and the next tap matches a run, the wait is a stay, an errand or a transfer by
  the rules above. Otherwise it's unknown.
- A journey goes on only through transfers, and each costs the time from its exit to the next tap.
- A change to another branch is never called an errand for being on the same route, if the next exit
  is known.
- On a transfer or an errand, a bus is noted as let pass exactly when it meets the rule above. None is
  noted on any other wait.

Totals:
- Each journey and its taps are counted once, under the districts of its first tap and its last exit.
- Each transfer's row has just the transfers made there, and nothing from an errand or a stay. The
  costliest come first.
- The report's rows add up to all the journeys, taps, transfers and estimates, whatever `--top` is.
- A period counts just the journeys whose first tap is in it, whole and unchanged, and counts the rest
  as outside it. Periods that cover all time once add up to the whole, in each row's journeys, taps,
  walk and wait.
- Each origin's estimates add up to exactly its journeys. A known pair's is never below its own
  journeys, and is less than one away from those plus its exact share. The other rows are as above.

What's said of periods and service days is proved for local dates in the years 0 to 9999, and a sum of
times stops at about 36,000 years.

### Checked as it runs
The program stops if an index is out of range, a count overflows, a walk or a wait is negative, or a
row to be estimated has no journey.

### Only tested
- Reading the files and the options, passing each row on, measuring distances, and the exit codes.
- Writing the report and the CSV tables. That includes the opening counts, all of `--csv taps`, a
  transfer's names, and the minutes and "let pass" in the row for the rest.
- Which reason is given for an errand or an unknown exit, apart from the two named above.
- The order of the district pairs and of the buses let pass, how ties are broken, and which of an
  estimate's shares are rounded up.
- That an arrival that's listed twice changes nothing.

To test that it all fits together, the report and all three CSV tables are compared with a slow model
for random towns, limits and periods, with and without estimates and exits for home. The model shares
the zones' rules, and the code for stops and distances, which test/city.py checks by another formula.

Accuracy is measured in the simulated city of test/city.py. There, 89% of rides get an exit, 97% of
transfers are found, and 94% of errands end a journey. Its riders mostly board again where they got
off, and its records have no gaps, so **expect less from real data.** Its count of journeys rises by
under 2% if a tenth of arrivals are lost and taps name their stops, if taps are cut to the minute and
have `--tap-slack 59s`, or if a tenth of rides end with another tap.

To run the proofs and the tests:

    stet prove --thorough
    stet test --thorough --scripts
