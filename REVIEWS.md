# Reviews

## 2027-01-07, at 0f0276b
One bug was found, and some gaps are left for the owner to decide.

Tried on the built program:
- Small towns with repeated taps, loops, missing arrivals, reused ids, and `--assume-home` on each
  side of the day's start.
- Odd CSV, names, times and limits. Files that were empty, cut short, doubled or behind a link, and
  `--csv taps` piped back in as the taps.
- Periods in six zones, at 79,000 times each, against Python's zoneinfo, and 11,985 estimates against
  README.md's rule. All agreed.
- Ten million taps (about 10 s and 500 MB, with or without `--assume-home`), 900,000 taps on one
  card, and one tap listed a million times (each under 1 s).

### Bug: a rider who taps twice is said to get off, outwalk their bus and board it again
Stops, on a straight line, with b and c 112 m apart:

    stop_id,stop_lat,stop_lon,district
    a,0,0,West
    b,0,0.02,Mid
    c,0,0.021,Mid
    d,0,0.05,East

Arrivals, where r is held up between b and c:

    run_id,route_id,stop_id,arrival_time
    r,1,a,2027-01-04T08:00:00Z
    r,1,b,2027-01-04T08:05:00Z
    r,1,c,2027-01-04T08:09:00Z
    r,1,d,2027-01-04T08:20:00Z
    w,1,d,2027-01-04T17:00:00Z
    w,1,a,2027-01-04T17:20:00Z

Taps, where the second pays for a companion:

    card_id,tap_time,run_id
    k,2027-01-04T08:00:05Z,r
    k,2027-01-04T08:09:05Z,r
    k,2027-01-04T17:00:05Z,w

**The right answer** for the morning is one ride of two taps, from West to East, with no errand.
NOTES.md says that a card's next tap further along the same run repeats the one before, except on a
loop or after `--max-ride`, and this is neither. README.md says that nobody gets off a bus and
straight back on.

**The program,** with no options, gives two journeys, West to Mid and Mid to East, and none from West
to East. It counts an errand, "the rider left a bus for a later one on its route", though both rides
are on r. In `--csv taps`, the first row ends `r,a,b,2027-01-04T08:05:00.000Z,,errand,same_route,96,149,`.

It's right if r reaches c at 08:08. With c 23 m from b (`0.0202`), one minute between them is enough
to make it wrong.

### Gaps for the owner to decide
README.md or NOTES.md allows each of these. Each was seen, with exit code 0.

1. **A round trip on one run can be one ride that ends where it began.** A bus calls at a 08:00,
   d 08:20 and a 09:05. A card taps at 08:00, at d at 08:45, and at a the next morning. That's one
   journey from a to a, and the 25 minutes at d are lost. A companion's tap one stop into a loop also
   gives an exit at the first tap's stop, from the next boarding or for home, where one tap gives none.
2. **A missing arrival splits a journey or moves its origin.** A tap that names the unrecorded stop
   matches no run, so the transfer to it is lost. One that names no stop is put at the stop before,
   even in another district.
3. **Repeats aren't always joined.** Two taps 3 s apart that match no run are two journeys. So are two
   on one run, 5 s apart, if the first names no stop and is put at the one that the bus is about to
   reach, and the second names the one that it has left.
4. **A quick transfer to a card's last ride can be called an errand.** A 2-minute change to a loop
   that later passes the journey's start is `turned_back`. A 5-minute change to another branch is
   `same_route`, even when `--assume-home` then puts the exit on that branch.
5. **An early tap far away takes away the exit for home** (the open question in NOTES.md). A rider
   whose bus reaches home at 23:50, and who taps 33 km away at 06:00, gets none.
6. **A taps file that's cut inside its last cell is taken as whole.** The example, less its last three
   bytes, has 10 journeys and 2 transfers, and not 9 and 3. A cut that loses a cell is refused.
7. **A tap that names an unlisted stop loses its run too.** A fare box that writes `0` for "no stop"
   gives no origin or exit, where a blank gives both.
8. **An id that's in use with no break is slow.** Two million taps on a run of 90 days took 33 s,
   which is some 16 times as long per tap as usual.

These were seen too, and the owner's tickets have already accepted them: an exit on the wrong trip
when an id comes back within `--max-ride`, no run for a bus that has stood for over 30 minutes, a
boarding that goes by the file's order when times are equal, and a night worker's home being at work.
