#!/bin/sh
# Runs the built program, $PROGRAM, on the demos. It starts in an empty folder.
set -eu
demo=$(dirname "$0")/../demo

"$PROGRAM" "$demo/stations.csv" "$demo/win.csv" --out win.svg 2> summary
grep -q '>Ines Okafor is certain to win, since 00:32<' win.svg
grep -q 'Call withdrawn by a correction' summary
grep -q '^Ines Okafor is certain to win' summary

"$PROGRAM" "$demo/stations.csv" "$demo/runoff.csv" > runoff.svg 2> summary
grep -q '>A runoff is certain, since 23:52<' runoff.svg
grep -q '^A runoff is certain' summary
