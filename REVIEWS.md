# Reviews
The bug below has since been fixed. So have gaps 9 (by `--tap-slack`) and 10, gap 2 for taps that name
a stop, and gap 17 for repeated options. The owner has decided that the other gaps stay as built.

## 2027-01-07, at 0f0276b
One bug was found, and some gaps are left for the owner to decide.

Tried on the built program:
- Small towns with repeated taps, loops, missing arrivals, reused ids, and `--assume-home` on each
  side of the day's start.
- Odd CSV, names, times and limits. Files that were empty, cut short, doubled or behind a link, and
  `--csv taps` piped back in as the taps.
- Periods in six zones, at 79,000 times each, against Python's zoneinfo, and 11,985 estimates against
  README.md's rule. All agreed.
- Ten million taps (about 10 s and 500 MB, with or without `--assume-home`), 900,000 taps on one
  card, and one tap listed a million times (each under 1 s).

### Bug: a rider who taps twice is said to get off, outwalk their bus and board it again
Stops, on a straight line, with b and c 112 m apart:

    stop_id,stop_lat,stop_lon,district
    a,0,0,West
    b,0,0.02,Mid
    c,0,0.021,Mid
    d,0,0.05,East

Arrivals, where r is held up between b and c:

    run_id,route_id,stop_id,arrival_time
    r,1,a,2027-01-04T08:00:00Z
    r,1,b,2027-01-04T08:05:00Z
    r,1,c,2027-01-04T08:09:00Z
    r,1,d,2027-01-04T08:20:00Z
    w,1,d,2027-01-04T17:00:00Z
    w,1,a,2027-01-04T17:20:00Z

Taps, where the second pays for a companion:

    card_id,tap_time,run_id
    k,2027-01-04T08:00:05Z,r
    k,2027-01-04T08:09:05Z,r
    k,2027-01-04T17:00:05Z,w

**The right answer** for the morning is one ride of two taps, from West to East, with no errand.
NOTES.md says that a card's next tap further along the same run repeats the one before, except on a
loop or after `--max-ride`, and this is neither. README.md says that nobody gets off a bus and
straight back on.

**The program,** with no options, gives two journeys, West to Mid and Mid to East, and none from West
to East. It counts an errand, "the rider left a bus for a later one on its route", though both rides
are on r. In `--csv taps`, the first row ends `r,a,b,2027-01-04T08:05:00.000Z,,errand,same_route,96,149,`.

It's right if r reaches c at 08:08. With c 23 m from b (`0.0202`), one minute between them is enough
to make it wrong.

### Gaps for the owner to decide
README.md or NOTES.md allows each of these. Each was seen, with exit code 0.

1. **A round trip on one run can be one ride that ends where it began.** A bus calls at a 08:00,
   d 08:20 and a 09:05. A card taps at 08:00, at d at 08:45, and at a the next morning. That's one
   journey from a to a, and the 25 minutes at d are lost. A companion's tap one stop into a loop also
   gives an exit at the first tap's stop, from the next boarding or for home, where one tap gives none.
2. **A missing arrival splits a journey or moves its origin.** A tap that names the unrecorded stop
   matches no run, so the transfer to it is lost. One that names no stop is put at the stop before,
   even in another district.
3. **Repeats aren't always joined.** Two taps 3 s apart that match no run are two journeys. So are two
   on one run, 5 s apart, if the first names no stop and is put at the one that the bus is about to
   reach, and the second names the one that it has left.
4. **A quick transfer to a card's last ride can be called an errand.** A 2-minute change to a loop
   that later passes the journey's start is `turned_back`. A 5-minute change to another branch is
   `same_route`, even when `--assume-home` then puts the exit on that branch.
5. **An early tap far away takes away the exit for home** (the open question in NOTES.md). A rider
   whose bus reaches home at 23:50, and who taps 33 km away at 06:00, gets none.
6. **A taps file that's cut inside its last cell is taken as whole.** The example, less its last three
   bytes, has 10 journeys and 2 transfers, and not 9 and 3. A cut that loses a cell is refused.
7. **A tap that names an unlisted stop loses its run too.** A fare box that writes `0` for "no stop"
   gives no origin or exit, where a blank gives both.
8. **An id that's in use with no break is slow.** Two million taps on a run of 90 days took 33 s,
   which is some 16 times as long per tap as usual.

These were seen too, and the owner's tickets have already accepted them: an exit on the wrong trip
when an id comes back within `--max-ride`, no run for a bus that has stood for over 30 minutes, a
boarding that goes by the file's order when times are equal, and a night worker's home being at work.

## 2027-01-07, a second review, at e1f6cb9
No new bug was found, and more gaps are left for the owner. The code hasn't changed, so the bug above
is still open.

Tried on the built program:
- Small towns with spurs, short turns, standing buses, a bus that reports two bays in turn, late
  taps, slow clocks, and a round trip by four routes.
- The city of test/city.py (67,852 taps), with taps cut to the minute, 30 s slow and 90 s fast, both
  with stops and without. SPEC.md's rules for exits held on every row, and every tap had one row.
  Shuffling all three files, or running the cards in three parts, changed no district or transfer total.
- 17,845 exits for home in that city, in six zones with six day starts, against the rule written
  anew in Python. All agreed.
- Lone CRs, UTF-16, Latin-1, cells of several lines, odd numbers and offsets, and repeated options.
- A large network: 24 million arrivals, 2 million taps, 2,901 districts and 100 routes through one
  hub. Each kind of output took 26 to 37 s and about 1 GB, with or without `--estimate`.

### Gaps for the owner to decide
The rules as they're written allow each of these. Each was seen, with exit code 0 in all but the last.
The numbers go on from those above.

9. **Taps that are cut to the minute and name no stop give 10% too many journeys.** Anonymized taps
   could well be like that, and README.md doesn't ask for seconds. In the simulated city, 41% of
   boardings are then at the wrong stop, the transfers found fall from 97% to 85%, and 38,289 journeys
   become 41,980. A clock that's 30 s slow does as much. With `stop_id`, either changes next to nothing.
10. **A second tap near the end of a ride takes away its exit and its transfer.** A bus calls at
    a 08:00, b 08:05 and d 08:20. A card taps at 08:00:05, again at 08:19:50, and at d on another route
    at 08:25:05. The second tap is put at d, so the exit is unknown (`too_far`) and there are two
    journeys. With that tap at 08:19:40, there's one, with a transfer at d.
11. **An errand before a card's last ride is priced as a transfer if the buses let pass are on another
    route.** A rider gets off at 17:05, lets three buses of route 2 go by to their home stop, and takes
    route 3 there at 17:55. Even with `--assume-home`, which puts the exit at that stop, it's a
    50-minute transfer with none let pass. A tap the next morning makes it an errand. With one day's
    taps, this can happen to any card.
12. **A bus that's already standing at the stop is never let pass.** It reports b at 08:04, 08:10 and
    08:15. A rider who gets off there at 08:05, and takes that route's next bus at 08:55, has a
    50-minute transfer with none let pass.
13. **A bus that's going the other way can be let pass.** Run x calls at b 08:08, goes out along a
    spur, and calls at b 08:20 and n 08:30. A rider who's at b from 08:05 takes the first bus toward
    n, at 08:19, which gets there at 08:31. That's an errand (`let_pass`), and two journeys.
14. **A forced change is an errand if the bus reports its layover bay.** A short run sets down at b
    08:05, and ends in a bay 56 m on at 08:06. A rider who goes on by the same route at 08:15, with no
    later tap, is `same_route`. Without the bay's row it's a transfer.
15. **A round trip by four routes can be cut at the wrong stop.** A rider goes round a square, h, x, s,
    y and h, with 38 minutes at s and 2 at each of x and y. The errand is put at y (`turned_back`), so
    the journeys are h to y and y to h, and s is the costliest transfer.
16. **A one-way commuter can be given a ride of one stop.** A card boards at a, gets a lift home, and
    the next day boards at the following stop, 334 m on. That stop is given as the first day's exit.
17. **Some slips pass with no warning.** `--hours 07:00-09:00 --hours 16:00-18:00` counts only the
    second peak, and likewise for `--days` and `--dates`. A taps column named `Stop_ID` is ignored.
18. **An id that comes back a month later on another route stops the run,** with exit code 1. NOTES.md
    says so, but README.md says only that an id can be used again after 3 hours.
