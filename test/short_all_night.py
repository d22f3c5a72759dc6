#!/usr/bin/env python3
# Runs the built program on a large count that keeps South at the edge between two shades, so that
# its shade changes many times in each pixel. It's short all night, and has to be shaded all night.
import datetime
import os
import subprocess
from xml.etree import ElementTree

with open("stations.csv", "w") as file:
    print("station,region,registered", file=file)
    for at in range(100_000):
        print(f"S{at}", "South" if at % 4 == 3 or at >= 66_666 else "North", 1000, sep=",", file=file)

with open("reports.csv", "w") as file:
    print("time,station,Ana,Bo", file=file)
    for at in range(60_000):
        time = datetime.datetime(2026, 11, 8, 20) + datetime.timedelta(seconds=at)
        print(time, f"S{at}", 400, 300, sep=",", file=file)

ran = subprocess.run([os.environ["PROGRAM"], "stations.csv", "reports.csv"], capture_output=True)
assert ran.returncode == 0, ran.stderr
chart = ElementTree.fromstring(ran.stdout)
north, south = chart.findall("{*}g[@shape-rendering]")
first_report = next(float(label.get("x")) for label in chart.iterfind("{*}text") if label.text == "20:00")


def edges(rect):
    return float(rect.get("x")), float(rect.get("x")) + float(rect.get("width"))


# With crisp edges, a browser gives a pixel the color that's at its middle.
background, *shaded = south
shaded = [edges(rect) for rect in shaded if rect.get("fill") != background.get("fill")]
for pixel in range(*map(int, edges(background))):
    is_shaded = any(left < pixel + 0.5 < right for left, right in shaded)
    assert pixel == int(first_report) or is_shaded == (pixel > first_report), pixel

assert len(north) == 1
