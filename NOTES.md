# Notes

## Open questions
None.

## Rules that must always hold
1. A win or a runoff is called at exactly the moments when the voters at the missing stations can't
   overturn it, even by one vote.
2. A candidate is shown as through, or as out, at exactly the moments when no possible finish could
   make that untrue, even by one vote.
3. Every finish that's still possible is inside a candidate's band, and both ends can be reached.
4. A station counts once, with its latest report. If that has more votes than voters, the station
   adds no votes and all its voters are outstanding, whatever it reported before.
5. Only a correction can widen a band, withdraw a call or take a standing back.
6. A region is shown as underrepresented exactly when it has a smaller part of the counted
   stations' voters than of all the voters. Each pixel of its strip has the shade that it had at the
   middle of that pixel, so a region that's short throughout a pixel is shaded there.
7. A report that's ignored leaves no trace in the chart.
8. No row is ever hidden inside another.
9. A row is never passed over in favor of one above it that's dated more than six hours later.
10. No heading in README.md's list of figures, such as `total`, is ever counted as a candidate.
11. A row of zeros never counts a station's voters as in, unless its note says that nobody voted.

## Other rules
These are the ones that neither SPEC.md nor README.md gives.

### Reading the files
- A station may have no registered voters, but the whole election has to have some.
- No number, and no total of registered voters, may be above 2^56, so that sums stay exact.
- An empty cell for a candidate is a mistake and not a zero. An empty `spoiled` cell is a zero.
- A time may have a fraction of a second. It counts, and is shown, to the millisecond.
- A figure's heading is refused with any spacing or none, as in `TotalVotes` or `Turn out`.
- The note `nobody voted` can't have even a full stop. Each row of zeros needs its own, even a
  repeat. On a row with votes, it's a note like any other.
- A line break is refused even in a row that's otherwise blank, and before any other mistake in its
  row. A quote that's never closed, and a CR outside quotes, get the same advice.
- The refusal for a misdated row names the first such row, and the latest-dated one above it for its
  station. If the file has another mistake too, that one is given instead.
- A repeat is checked for mistakes like any row, so it can be misdated, or show that another is.

### Counting
- Exactly half of the valid votes gives a runoff, and so does an election with no votes.
- Reports with the same time take effect together, so there's no call between them.
- A repeat takes its station back only if the station's lowest row for that time has its figures,
  and the station's last report that wasn't ignored has others. That holds even if only `spoiled`
  differs, or both have more votes than voters.
- No region is underrepresented before a station is counted.
- The number of places may exceed the number of candidates. One that doesn't fit in 63 bits is a
  wrong command line.

### Wording
- A time is shown with its day if the reports that aren't ignored span 24 hours, and its year if
  they span 365 days.
- A worst finish is rounded down and a best finish up, to a tenth of a percent. So a winner by one
  vote can show "worst 50.0%", and the line under the headline gives the whole votes. A region's
  "% in" is rounded down.
- A band says "all in" once every station is in, and "no voters left" while the only stations
  outstanding have no voters.
- In the summary, a change of standing comes after any call at that time. One away from through or
  out ends with ", after a correction".
- If all the outstanding voters wouldn't put a candidate through, one who isn't out "can at best tie
  for a place", or with no voter outstanding is "tied for a place".
- Candidates are listed in the order of the columns. A region is named as it was typed first.

### Drawing
- Panels are drawn in order of votes, and regions in the order of the stations file.
- Only the last eight changes of call get a flag. Earlier ones have a line and a tooltip. A change
  of standing gets no flag.
- Marks share a tooltip if they're within six pixels of the first, until it has twelve lines. Those
  in one pixel always share, and a browser may cut a tooltip of more than about 1,000 characters.
  Near a mark, its tooltip is shown in place of that of a call's line.
- The widths of names are estimates, so a long one can run into the plot, and a flag is cut at about
  150 characters. The tooltips have the whole text.
- A stretch of a call's or a standing's bar is drawn to scale, but at least a tenth of a pixel wide.
  So a very short one may be too narrow to see.
- It's meant for up to a few hundred regions. Memory grows with the regions times the report times.
