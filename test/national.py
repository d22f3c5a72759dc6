#!/usr/bin/env python3
# Runs the built program on a national count, and checks its call, bands and standings against a
# count made here. Start reading at main.
import bisect
import datetime
import itertools
import os
import random
import subprocess
from collections import namedtuple
from xml.etree import ElementTree

STATIONS, REGIONS, CORRECTIONS, SECONDS = 100_000, 30, 2_000, 10 * 3600
SUPPORT = {"Ana": 0.56, "Bo": 0.25, "Cy": 0.1, "Di": 0.05, "Ed": 0.04}
SIX_HOURS = 6 * 3600
PRECISION = 0.15  # pixels

Row = namedtuple("Row", "second station votes")


def make_night():
    """Returns each station's voters, and the (station, votes) reports for each second that has any."""
    rng = random.Random(1)
    registered = [rng.randint(200, 2000) for _ in range(STATIONS)]
    by_second = {}
    for station in [*range(STATIONS), *rng.sample(range(STATIONS), CORRECTIONS)]:
        turnout = 1.5 if rng.random() < 0.005 else 0.7
        votes = [int(registered[station] * turnout * s * rng.uniform(0.8, 1.2)) for s in SUPPORT.values()]
        second = int(rng.triangular(0, SECONDS, SECONDS * (station % REGIONS) / REGIONS))
        by_second.setdefault(second, []).append((station, votes))
    return registered, by_second


def time_at(second):
    return datetime.datetime(2026, 11, 8, 20) + datetime.timedelta(seconds=second)


def clock(second):
    return f"{time_at(second):%H:%M:%S}".removesuffix(":00")


def write_stations(registered):
    with open("stations.csv", "w") as file:
        print("station,region,registered", file=file)
        for station, voters in enumerate(registered):
            print(station, f"Region {station % REGIONS}", voters, sep=",", file=file)


def run_on(rows, *options):
    with open("reports.csv", "w") as file:
        print("time", "station", *SUPPORT, sep=",", file=file)
        for row in rows:
            print(time_at(row.second), row.station, *row.votes, sep=",", file=file)
    command = [os.environ["PROGRAM"], "stations.csv", "reports.csv", *options]
    return subprocess.run(command, capture_output=True)


def swap_misdated(rows):
    """A station has at most two rows. This swaps those that are more than six hours out of order,
    and returns the new rows, and (line, station, line above) for each swap."""
    rows, first_rows, swaps = list(rows), {}, []
    for at, row in enumerate(rows):
        above = first_rows.setdefault(row.station, at)
        if rows[above].second - row.second > SIX_HOURS:
            rows[above], rows[at] = rows[at], rows[above]
            swaps.append((at + 2, row.station, above + 2))
    return rows, swaps


def check_refusal(refused, line, station, line_above):
    assert refused.returncode == 1 and refused.stdout == b"", refused.returncode
    refusal = f'line {line}: station "{station}" has a time more than six hours before the one on line {line_above}.'
    assert refusal in refused.stderr.decode(), refused.stderr


def check_call(chart, registered, by_second):
    # Ana's lead over everyone else together, if each missing voter is against her.
    leads = [-voters for voters in registered]
    lead, since = sum(leads), None
    for second in sorted(by_second):
        for station, votes in by_second[second]:
            is_in = sum(votes) <= registered[station]
            lead -= leads[station]
            leads[station] = votes[0] - sum(votes[1:]) if is_in else -registered[station]
            lead += leads[station]
        since = (since or clock(second)) if lead > 0 else None

    headline = chart.find("{*}text").text
    assert headline == f"Ana is certain to win, since {since}", headline


def tallies_by_second(registered, by_second):
    """Returns the votes and the outstanding voters at the end of every second."""
    counted, totals, outstanding, tallies = {}, [0] * len(SUPPORT), sum(registered), []
    for second in range(SECONDS):
        for station, votes in by_second.get(second, []):
            if station in counted:
                totals = [total - earlier for total, earlier in zip(totals, counted.pop(station))]
                outstanding += registered[station]
            if sum(votes) <= registered[station]:
                counted[station] = votes
                totals = [total + more for total, more in zip(totals, votes)]
                outstanding -= registered[station]
        tallies.append((totals, outstanding))
    return tallies


def corners(shape):
    return [tuple(map(float, point.split(","))) for point in shape.get("points").split()]


def check_bands(chart, tallies, first_second):
    """Here each step is too small to see, and most are left out. That mustn't add up to an error."""
    label_x = {label.text: float(label.get("x")) for label in chart.iterfind("{*}text")}
    pixels_per_second = (label_x["05:00"] - label_x["21:00"]) / (8 * 3600)
    blur = round(PRECISION / pixels_per_second)

    # SUPPORT is in order of votes, as the panels are.
    bands = chart.findall("{*}polygon")
    shares = chart.findall("{*}polyline[@stroke-width='2.4']")
    assert len(bands) == len(shares) == len(SUPPORT)
    for candidate, (band, share) in enumerate(zip(bands, shares)):
        outline = corners(band)
        top, bottom = outline[0][1], outline[-1][1]  # Before any report, anything is possible.
        far_end = outline.index(max(outline, key=lambda corner: corner[0])) + 1
        for name, line, fraction in [
            ("best", outline[:far_end], lambda votes, out: (votes[candidate] + out) / (sum(votes) + out)),
            ("worst", outline[far_end:][::-1], lambda votes, out: votes[candidate] / (sum(votes) + out)),
            ("share", corners(share), lambda votes, out: votes[candidate] / sum(votes)),
        ]:
            xs = [x for x, _ in line]
            for second in range(first_second + 60, SECONDS - 60, 60):
                x = label_x["21:00"] + (second - 3600) * pixels_per_second
                drawn = line[bisect.bisect(xs, x) - 1][1]
                nearby = tallies[second - blur : second + blur + 1]
                heights = [bottom + (top - bottom) * fraction(*tally) for tally in nearby]
                assert min(heights) - PRECISION < drawn < max(heights) + PRECISION, (candidate, name, second)


def standing(candidate, votes, out):
    """With two places. This tries every pair of rivals, where the program sorts them."""
    own, rivals = votes[candidate], votes[:candidate] + votes[candidate + 1 :]
    if 2 * max(rivals) > sum(votes) + out or sum(rival > own + out for rival in rivals) >= 2:
        return "out"
    gaps = [max(own - rival, 0) for rival in rivals]
    can_be_caught = any(sum(pair) <= out for pair in itertools.combinations(gaps, 2))
    can_lose = 2 * (max(rivals) + out) > sum(votes) + out
    return "in doubt again" if can_be_caught or can_lose else "through"


def expected_turns(tallies, seconds):
    """Returns the summary's line for each change of standing."""
    turns, standings = [], dict.fromkeys(SUPPORT, "in doubt again")
    for second in seconds:
        for candidate, name in enumerate(SUPPORT):
            before, standings[name] = standings[name], standing(candidate, *tallies[second])
            if standings[name] != before:
                cause = "" if before == "in doubt again" else ", after a correction"
                turns.append(f"{clock(second)} {name} is {standings[name]}{cause}")
    return turns


def timed_lines(ran):
    return [line for line in ran.stderr.decode().splitlines() if line[0].isdigit()]


def check_standings(rows, without_places, turns):
    with_places = run_on(rows, "--places", "2")
    assert with_places.returncode == 0, with_places.stderr
    calls, story = timed_lines(without_places), timed_lines(with_places)
    assert [line for line in story if line in calls] == calls, story
    assert [line for line in story if line not in calls] == turns and len(turns) >= len(SUPPORT), story


def check_second_log(rows, alone):
    """A second log has every row again, apart from those that would be misdated below their correction."""
    last_second = {row.station: row.second for row in sorted(rows)}
    again = [row for row in rows if last_second[row.station] - row.second <= SIX_HOURS]
    joined = run_on(rows + again)
    assert joined.stdout == alone.stdout, joined.stderr
    assert joined.stderr.decode() == alone.stderr.decode() + f"{len(again):,} repeated reports ignored\n"


def main():
    registered, by_second = make_night()
    write_stations(registered)

    # The rows are in no order, and the file is refused until the misdated ones have been swapped.
    misdated = [Row(second, *report) for second, reports in by_second.items() for report in reports]
    rows, swaps = swap_misdated(misdated)
    check_refusal(run_on(misdated), *swaps[0])

    ran = run_on(rows)
    assert ran.returncode == 0, ran.stderr
    assert len(ran.stdout) < 4_000_000, len(ran.stdout)
    chart = ElementTree.fromstring(ran.stdout)
    tallies = tallies_by_second(registered, by_second)
    check_call(chart, registered, by_second)
    check_bands(chart, tallies, min(by_second))
    check_standings(rows, ran, expected_turns(tallies, sorted(by_second)))
    check_second_log(rows, ran)


main()
