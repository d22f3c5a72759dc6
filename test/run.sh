#!/bin/sh
# Runs the built program, $PROGRAM, on the demos. It starts in an empty folder.
set -eu
demo=$(dirname "$0")/../demo

"$PROGRAM" "$demo/stations.csv" "$demo/win.csv" 2> summary
grep -q 'Call withdrawn by a correction' summary
grep -q '^Ines Okafor is certain to win' summary

"$PROGRAM" "$demo/stations.csv" "$demo/runoff.csv" 2> summary
grep -q '^A runoff is certain' summary
