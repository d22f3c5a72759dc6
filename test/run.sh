#!/bin/sh
# Runs the built program, $PROGRAM, on the demos. It starts in an empty folder.
set -eu
demo=$(dirname "$0")/../demo

"$PROGRAM" "$demo/stations.csv" "$demo/win.csv" --out win.svg 2> summary
grep -q '>Ines Okafor is certain to win, since 00:32<' win.svg
grep -q 'Call withdrawn by a correction' summary
grep -q '^Ines Okafor is certain to win' summary

# README.md shows just that summary, as an indented block.
sed -n "/^    $(head -n 1 summary)\$/,/^\$/s/^    //p" "$demo/../README.md" | cmp - summary

"$PROGRAM" "$demo/stations.csv" "$demo/runoff.csv" > runoff.svg 2> summary
grep -q '>A runoff is certain, since 23:52<' runoff.svg
grep -q '^A runoff is certain' summary

# The last 20 rows are entered twice.
{ cat "$demo/win.csv"; tail -n 20 "$demo/win.csv"; } > joined.csv
"$PROGRAM" "$demo/stations.csv" joined.csv --out joined.svg 2> summary
cmp win.svg joined.svg
test "$(tail -n 1 summary)" = '20 repeated reports ignored'
