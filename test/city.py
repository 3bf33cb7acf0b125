#!/usr/bin/env python3
"""Simulates a city whose riders' real exits are known, and gives the built program only their taps.

Checks the rules on every row of its output, and measures how often it's right. For a larger run:
PROGRAM=... city.py RIDERS

It leaves the city's stops.csv, arrivals.csv and taps.csv in the working folder, as sample data.
"""
import bisect
import csv
import io
import math
import os
import random
import subprocess
import sys
import tempfile
import time
from collections import Counter, namedtuple
from datetime import datetime, timedelta, timezone

RIDERS = int(sys.argv[1]) if len(sys.argv) > 1 else 6000
DAYS = 3
SIDE = 25  # Corners along each side of the grid. A route runs along every third street.
BLOCK_METERS = 400
MONDAY = int(datetime(2027, 1, 4, tzinfo=timezone.utc).timestamp())
OFFSETS = {"E": (-20, -12), "W": (20, 12), "N": (12, -20), "S": (-12, 20)}  # From the corner.

# A stop is (heading, x, y).
Run = namedtuple("Run", "id route times")
Ride = namedtuple("Ride", "card time run stop exit then")
rng = random.Random(1)


def stop_id(stop):
    return "%s%d_%d" % stop


def place(stop):
    heading, x, y = stop
    east, north = x * BLOCK_METERS + OFFSETS[heading][0], y * BLOCK_METERS + OFFSETS[heading][1]
    return 45 + north / 111_195, 7 + east / 78_626


def haversine(a, b):
    lat_a, lon_a, lat_b, lon_b = map(math.radians, a + b)
    across = math.cos(lat_a) * math.cos(lat_b) * math.sin((lon_b - lon_a) / 2) ** 2
    return 2 * 6_371_000 * math.asin(math.sqrt(math.sin((lat_b - lat_a) / 2) ** 2 + across))


def stamp(seconds):
    return time.strftime("%Y-%m-%dT%H:%M:%SZ", time.gmtime(seconds))


def make_runs():
    """Returns each stop's runs, in order of arrival. Buses bunch, and ids come back each day."""
    departures = {}
    for street in range(0, SIDE, 3):
        for heading in "EWNS":
            along = range(SIDE) if heading in "EN" else range(SIDE - 1, -1, -1)
            path = [(heading, i, street) if heading in "EW" else (heading, street, i) for i in along]
            route = ("row" if heading in "EW" else "column") + str(street)
            for day in range(DAYS):
                for start in range(5 * 3600, 24 * 3600, 600 + street * 40):
                    now = MONDAY + day * 86400 + start + rng.randrange(300)
                    run = Run(f"{heading}{street}-{start}", route, {})
                    for stop in path:
                        run.times[stop] = now
                        departures.setdefault(stop, []).append((now, run))
                        now += rng.randrange(55, 110)
    return {stop: sorted(runs, key=lambda each: each[0]) for stop, runs in departures.items()}


def travel(card, start, end, now, then, rides):
    """Takes one or two buses between corners, and returns the time of arrival."""
    turn = (end[0], start[1]) if rng.random() < 0.5 else (start[0], end[1])
    for a, b in [(start, turn), (turn, end)]:
        if a == b:
            continue
        heading = "E" if b[0] > a[0] else "W" if b[0] < a[0] else "N" if b[1] > a[1] else "S"
        stop, exit_stop = (heading, *a), (heading, *b)
        index = bisect.bisect(arrival_times[stop], now + 60)
        arrived, run = departures[stop][index + (rng.random() < 0.03)]  # The first may be full.
        tap_time = arrived + rng.randrange(-5, 30)
        rides.append(Ride(card, tap_time, run, stop, exit_stop, then if b == end else "transfer"))
        now = run.times[exit_stop]
    return now


def make_rides():
    """Riders commute. Some shop on the way home, and some get a lift and leave no tap."""
    rides = []
    for card in range(RIDERS):
        home, work, shop = rng.sample(crossings, 3)
        for day in range(DAYS):
            midnight = MONDAY + day * 86400
            travel(card, home, work, midnight + rng.randrange(6 * 3600, 9 * 3600), "stay", rides)
            now, plan = midnight + rng.randrange(15 * 3600, 18 * 3600), rng.random()
            if plan < 0.2:
                now = travel(card, work, shop, now, "errand", rides) + rng.randrange(600, 2400)
                travel(card, shop, home, now, "stay", rides)
            elif plan < 0.9:
                travel(card, work, home, now, "stay", rides)
    rng.shuffle(rides)
    return rides


def write(name, header, rows):
    with open(name, "w") as file:
        file.write(header + "\n")
        file.writelines(",".join(map(str, row)) + "\n" for row in rows)


def infer(table, *options, arrivals_file="arrivals.csv", taps_file="taps.csv"):
    command = [os.environ["PROGRAM"], "stops.csv", arrivals_file, taps_file, "--csv", table, *options]
    output = subprocess.run(command, check=True, stdout=subprocess.PIPE, text=True).stdout
    return list(csv.DictReader(io.StringIO(output)))


def check_rules(rows):
    assert sorted(int(row["line"]) for row in rows) == list(range(2, len(rides) + 2))
    journeys = {}
    for row, following in zip(rows, rows[1:] + [None]):
        journeys.setdefault(row["journey"], []).append(row)
        ride = rides[int(row["line"]) - 2]
        assert row["card_id"] == str(ride.card) and row["stop_id"] == stop_id(ride.stop), row
        if row["exit_stop_id"]:
            exit_stop, next_ride = stops[row["exit_stop_id"]], rides[int(following["line"]) - 2]
            got_off = ride.run.times[exit_stop]
            meters = haversine(place(exit_stop), place(next_ride.stop))
            assert got_off > max(ride.time, ride.run.times[ride.stop]), row
            assert next_ride.card == ride.card and meters <= 800, row
            assert got_off + meters / 70 * 60 <= next_ride.time, row

    flows = Counter()
    for journey in journeys.values():
        assert len({row["card_id"] for row in journey}) == 1, journey
        flows[district(journey[0]["stop_id"]), district(journey[-1]["exit_stop_id"])] += 1
    totals = infer("districts")
    assert flows == {(r["from_district"], r["to_district"]): int(r["journeys"]) for r in totals}
    assert sum(int(row["taps"]) for row in totals) == len(rides)

    seconds = Counter()
    for row, following in zip(rows, rows[1:]):
        if row["then"] == "transfer":
            ride, next_ride = rides[int(row["line"]) - 2], rides[int(following["line"]) - 2]
            cost = next_ride.time - ride.run.times[stops[row["exit_stop_id"]]]
            seconds[row["exit_stop_id"], following["stop_id"]] += cost
    ranked = [((r["exit_stop_id"], r["boarding_stop_id"]), int(r["total_seconds"])) for r in infer("transfers")]
    assert dict(ranked) == seconds
    assert [cost for _, cost in ranked] == sorted(seconds.values(), reverse=True)


def check_period(rows):
    """Sydney is 11 hours ahead in January, so the city's evening peak spans the start of its day."""
    chosen = {}
    for row in rows:
        local = datetime.fromtimestamp(rides[int(row["line"]) - 2].time, timezone(timedelta(hours=11)))
        is_tuesday = (local - timedelta(hours=4)).isoweekday() == 2
        chosen.setdefault(row["journey"], is_tuesday and (local.hour >= 18 or local.hour < 5))
    expected = [row for row in rows if chosen[row["journey"]]]
    assert 0 < len(expected) < len(rows)
    assert infer("taps", "--zone", "Australia/Sydney", "--days", "tue", "--hours", "18:00-05:00") == expected


def check_home(rows):
    """The city's riders do go home, unless they get a lift."""
    assumed = infer("taps", "--assume-home", "--zone", "UTC")
    assert len(assumed) == len(rows)
    exits = []
    for before, row in zip(rows, assumed):
        if row["then"] == "home":
            assert before["then"] == "unknown" and before["why_no_exit"], row
            ride = rides[int(row["line"]) - 2]
            got_off = ride.run.times[stops[row["exit_stop_id"]]]
            assert ride.time < got_off <= ride.time + 2 * 3600, row
            assert row == dict(before, exit_stop_id=row["exit_stop_id"], exit_time=stamp(got_off)[:-1] + ".000Z",
                               why_no_exit="", then="home"), row
            exits.append(row["exit_stop_id"] == stop_id(ride.exit))
        else:
            assert row == before, row
    print(f"exits for home: {len(exits)}, of which {sum(exits) / len(exits):.1%} are the real stop")
    assert len(exits) >= 0.8 * RIDERS and sum(exits) >= 0.97 * len(exits)


def check_accuracy(rows):
    pairs = [(rides[int(row["line"]) - 2], row) for row in rows]
    exits = [row["exit_stop_id"] == stop_id(ride.exit) for ride, row in pairs if row["exit_stop_id"]]
    transfers = [row["then"] == "transfer" for ride, row in pairs if ride.then == "transfer"]
    errands = [row["then"] != "transfer" for ride, row in pairs if ride.then == "errand"]
    for name, share, least in [
        ("rides given an exit", len(exits) / len(rides), 0.85),
        ("exits that are the real stop", sum(exits) / len(exits), 0.97),
        ("transfers found", sum(transfers) / len(transfers), 0.95),
        ("errands that end a journey", sum(errands) / len(errands), 0.85),
    ]:
        print(f"{name}: {share:.1%}")
        assert share >= least, name


def infer_flawed(arrival_rows, taps, options):
    """These records get files of their own, so the other checks still read the sound ones."""
    with tempfile.TemporaryDirectory(dir=".") as folder:
        arrivals_file, taps_file = f"{folder}/arrivals.csv", f"{folder}/taps.csv"
        write(arrivals_file, "run_id,route_id,stop_id,arrival_time", arrival_rows)
        write(taps_file, "card_id,tap_time,run_id,stop_id",
              ((ride.card, stamp(when), ride.run.id, stop) for ride, when, stop in taps))
        return infer("taps", *options, arrivals_file=arrivals_file, taps_file=taps_file)


def check_flaws(rows):
    """Flawed records give nearly as many journeys as sound ones, and keep the rules on exits."""
    named = [(ride, ride.time, stop_id(ride.stop)) for ride in rides]
    by_minute = [(ride, ride.time // 60 * 60, "") for ride in rides]
    tapped_off = [(ride, ride.time, "") for ride in rides]
    tapped_off += [(ride, ride.run.times[ride.exit] + rng.randrange(-10, 11), "") for ride in rides[::10]]
    for name, kept, taps, options, most in [
        ("a tenth of arrivals lost", [each for each in arrivals if rng.random() >= 0.1], named, [], 1.02),
        ("taps cut to the minute", arrivals, by_minute, ["--tap-slack", "59s"], 1.02),
        ("a tenth of riders tapping off", arrivals, tapped_off, [], 1.01),
    ]:
        flawed = infer_flawed(kept, taps, options)
        assert sorted(int(row["line"]) for row in flawed) == list(range(2, len(taps) + 2))
        recorded = {(run, code, when[:-1] + ".000Z") for run, _, code, when in kept}
        for row in flawed:
            assert row["run_id"] == taps[int(row["line"]) - 2][0].run.id, row
            assert not row["exit_time"] or (row["run_id"], row["exit_stop_id"], row["exit_time"]) in recorded, row
        journeys, sound = int(flawed[-1]["journey"]), int(rows[-1]["journey"])
        print(f"{name}: {journeys} journeys, against {sound}")
        assert 0.99 * sound <= journeys <= most * sound, name


def district(code):
    return code and "D%d%d" % (stops[code][1] // 7, stops[code][2] // 7)


departures = make_runs()
arrival_times = {stop: [when for when, _ in runs] for stop, runs in departures.items()}
stops = {stop_id(stop): stop for stop in departures}
crossings = [(x, y) for x in range(0, SIDE, 3) for y in range(0, SIDE, 3)]
arrivals = [(run.id, run.route, code, stamp(when)) for code, stop in stops.items() for when, run in departures[stop]]
rides = make_rides()

write("stops.csv", "stop_id,stop_lat,stop_lon,district",
      ((code, *place(stop), district(code)) for code, stop in stops.items()))
write("arrivals.csv", "run_id,route_id,stop_id,arrival_time", arrivals)
write("taps.csv", "card_id,tap_time,run_id",
      ((ride.card, stamp(ride.time), ride.run.id) for ride in rides))

rows = infer("taps")
check_rules(rows)
check_period(rows)
check_home(rows)
check_accuracy(rows)
check_flaws(rows)
