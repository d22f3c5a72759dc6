#!/usr/bin/env python3
# Runs the built program on a national count, and checks its call against a count made here.
import datetime
import os
import random
import subprocess
from xml.etree import ElementTree

STATIONS, REGIONS, CORRECTIONS, SECONDS = 100_000, 30, 2_000, 10 * 3600
SUPPORT = {"Ana": 0.56, "Bo": 0.25, "Cy": 0.1, "Di": 0.05, "Ed": 0.04}

rng = random.Random(1)
registered = [rng.randint(200, 2000) for _ in range(STATIONS)]
by_second = {}
for station in [*range(STATIONS), *rng.sample(range(STATIONS), CORRECTIONS)]:
    turnout = 1.5 if rng.random() < 0.005 else 0.7
    votes = [int(registered[station] * turnout * s * rng.uniform(0.8, 1.2)) for s in SUPPORT.values()]
    second = int(rng.triangular(0, SECONDS, SECONDS * (station % REGIONS) / REGIONS))
    by_second.setdefault(second, []).append((station, votes))


def time_at(second):
    return datetime.datetime(2026, 11, 8, 20) + datetime.timedelta(seconds=second)


with open("stations.csv", "w") as file:
    print("station,region,registered", file=file)
    for station, voters in enumerate(registered):
        print(station, f"Region {station % REGIONS}", voters, sep=",", file=file)
with open("reports.csv", "w") as file:
    print("time", "station", *SUPPORT, sep=",", file=file)
    for second, reports in by_second.items():
        for station, votes in reports:
            print(time_at(second), station, *votes, sep=",", file=file)

# Ana's lead over everyone else together, if each missing voter is against her.
leads = [-voters for voters in registered]
lead, since = sum(leads), None
for second in sorted(by_second):
    for station, votes in by_second[second]:
        is_in = sum(votes) <= registered[station]
        lead -= leads[station]
        leads[station] = votes[0] - sum(votes[1:]) if is_in else -registered[station]
        lead += leads[station]
    since = (since or time_at(second)) if lead > 0 else None

command = [os.environ["PROGRAM"], "stations.csv", "reports.csv"]
picture = subprocess.run(command, check=True, capture_output=True).stdout
headline = ElementTree.fromstring(picture).find("{http://www.w3.org/2000/svg}text").text
assert headline == "Ana is certain to win, since " + f"{since:%H:%M:%S}".removesuffix(":00"), headline
assert len(picture) < 4_000_000, len(picture)
