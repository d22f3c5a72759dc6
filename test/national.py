#!/usr/bin/env python3
# Runs the built program on a national count, and checks its call, bands and standings against a
# count made here.
import bisect
import datetime
import itertools
import os
import random
import subprocess
from xml.etree import ElementTree

STATIONS, REGIONS, CORRECTIONS, SECONDS = 100_000, 30, 2_000, 10 * 3600
SUPPORT = {"Ana": 0.56, "Bo": 0.25, "Cy": 0.1, "Di": 0.05, "Ed": 0.04}

rng = random.Random(1)
registered = [rng.randint(200, 2000) for _ in range(STATIONS)]
by_second = {}
for station in [*range(STATIONS), *rng.sample(range(STATIONS), CORRECTIONS)]:
    turnout = 1.5 if rng.random() < 0.005 else 0.7
    votes = [int(registered[station] * turnout * s * rng.uniform(0.8, 1.2)) for s in SUPPORT.values()]
    second = int(rng.triangular(0, SECONDS, SECONDS * (station % REGIONS) / REGIONS))
    by_second.setdefault(second, []).append((station, votes))


def time_at(second):
    return datetime.datetime(2026, 11, 8, 20) + datetime.timedelta(seconds=second)


with open("stations.csv", "w") as file:
    print("station,region,registered", file=file)
    for station, voters in enumerate(registered):
        print(station, f"Region {station % REGIONS}", voters, sep=",", file=file)


def run_on(rows, *options):
    with open("reports.csv", "w") as file:
        print("time", "station", *SUPPORT, sep=",", file=file)
        for second, station, votes in rows:
            print(time_at(second), station, *votes, sep=",", file=file)
    command = [os.environ["PROGRAM"], "stations.csv", "reports.csv", *options]
    return subprocess.run(command, capture_output=True)


# The rows are in no order. A station has at most two, and the file is refused until those that
# are more than six hours out of order have been swapped.
rows = [(second, *report) for second, reports in by_second.items() for report in reports]
refused = run_on(rows)
first_rows, swapped = {}, []
for at, (second, station, _) in enumerate(rows):
    above = first_rows.setdefault(station, at)
    if rows[above][0] - second > 6 * 3600:
        rows[above], rows[at] = rows[at], rows[above]
        swapped.append((at + 2, station, above + 2))
refusal = 'line {}: station "{}" has a time more than six hours before the one on line {}.'
assert refused.returncode == 1 and refused.stdout == b"", refused.returncode
assert refusal.format(*swapped[0]) in refused.stderr.decode(), refused.stderr

# Ana's lead over everyone else together, if each missing voter is against her.
leads = [-voters for voters in registered]
lead, since = sum(leads), None
for second in sorted(by_second):
    for station, votes in by_second[second]:
        is_in = sum(votes) <= registered[station]
        lead -= leads[station]
        leads[station] = votes[0] - sum(votes[1:]) if is_in else -registered[station]
        lead += leads[station]
    since = (since or time_at(second)) if lead > 0 else None

ran = run_on(rows)
assert ran.returncode == 0, ran.stderr
picture = ran.stdout
chart = ElementTree.fromstring(picture)
headline = chart.find("{*}text").text
assert headline == "Ana is certain to win, since " + f"{since:%H:%M:%S}".removesuffix(":00"), headline
assert len(picture) < 4_000_000, len(picture)

# Here each step is too small to see, and most are left out. That mustn't add up to an error.
# `counts[second]` has the votes and the outstanding voters at the end of that second.
counted, totals, outstanding, counts = {}, [0] * len(SUPPORT), sum(registered), []
for second in range(SECONDS):
    for station, votes in by_second.get(second, []):
        if station in counted:
            totals = [total - earlier for total, earlier in zip(totals, counted.pop(station))]
            outstanding += registered[station]
        if sum(votes) <= registered[station]:
            counted[station] = votes
            totals = [total + more for total, more in zip(totals, votes)]
            outstanding -= registered[station]
    counts.append((totals, outstanding))


def corners(shape):
    return [tuple(map(float, point.split(","))) for point in shape.get("points").split()]


label_x = {label.text: float(label.get("x")) for label in chart.iterfind("{*}text")}
pixels_per_second = (label_x["05:00"] - label_x["21:00"]) / (8 * 3600)
PRECISION = 0.15  # pixels
blur = round(PRECISION / pixels_per_second)

# SUPPORT is in order of votes, as the panels are.
bands = chart.findall("{*}polygon")
shares = chart.findall("{*}polyline[@stroke-width='2.4']")
assert len(bands) == len(shares) == len(SUPPORT)
for candidate, (band, share) in enumerate(zip(bands, shares)):
    outline = corners(band)
    top, bottom = outline[0][1], outline[-1][1]  # Before any report, anything is possible.
    turn = outline.index(max(outline, key=lambda corner: corner[0])) + 1
    for name, line, fraction in [
        ("best", outline[:turn], lambda votes, out: (votes[candidate] + out) / (sum(votes) + out)),
        ("worst", outline[turn:][::-1], lambda votes, out: votes[candidate] / (sum(votes) + out)),
        ("share", corners(share), lambda votes, out: votes[candidate] / sum(votes)),
    ]:
        xs = [x for x, _ in line]
        for second in range(min(by_second) + 60, SECONDS - 60, 60):
            x = label_x["21:00"] + (second - 3600) * pixels_per_second
            drawn = line[bisect.bisect(xs, x) - 1][1]
            nearby = counts[second - blur : second + blur + 1]
            due = [bottom + (top - bottom) * fraction(*count) for count in nearby]
            assert min(due) - PRECISION < drawn < max(due) + PRECISION, (candidate, name, second)


# With two places. This tries every pair of rivals, where the program sorts them.
def standing(candidate, votes, out):
    own, rivals = votes[candidate], votes[:candidate] + votes[candidate + 1 :]
    if 2 * max(rivals) > sum(votes) + out or sum(rival > own + out for rival in rivals) >= 2:
        return "out"
    gaps = [max(own - rival, 0) for rival in rivals]
    can_be_caught = any(sum(pair) <= out for pair in itertools.combinations(gaps, 2))
    can_lose = 2 * (max(rivals) + out) > sum(votes) + out
    return "in doubt again" if can_be_caught or can_lose else "through"


due, standings = [], dict.fromkeys(SUPPORT, "in doubt again")
for second in sorted(by_second):
    for candidate, name in enumerate(SUPPORT):
        before, standings[name] = standings[name], standing(candidate, *counts[second])
        if standings[name] != before:
            clock = f"{time_at(second):%H:%M:%S}".removesuffix(":00")
            cause = "" if before == "in doubt again" else ", after a correction"
            due.append(f"{clock} {name} is {standings[name]}{cause}")

with_places = run_on(rows, "--places", "2")
assert with_places.returncode == 0, with_places.stderr
calls = [line for line in ran.stderr.decode().splitlines() if line[0].isdigit()]
story = [line for line in with_places.stderr.decode().splitlines() if line[0].isdigit()]
assert [line for line in story if line in calls] == calls, story
assert [line for line in story if line not in calls] == due and len(due) >= len(SUPPORT), story

# A second log has every row again, apart from those that would be misdated below their correction.
last_second = {station: second for second, station, _ in sorted(rows)}
again = [row for row in rows if last_second[row[1]] - row[0] <= 6 * 3600]
joined = run_on(rows + again)
assert joined.stdout == picture, joined.stderr
assert joined.stderr.decode() == ran.stderr.decode() + f"{len(again):,} repeated reports ignored\n"
