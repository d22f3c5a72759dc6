# Notes

## Open questions
None.

## Rules that must always hold
1. A win or a runoff is never called while the voters at the missing stations could overturn it,
   even by one vote.
2. A result is called at the first moment that it's certain, and withdrawn at the first that it
   isn't.
3. Every finish that's still possible is inside a candidate's band, and both ends can be reached.
4. A station counts once, with its latest report.
5. A station whose latest report has more votes than voters adds no votes, and all its voters are
   outstanding.
6. Only a correction can widen a band or withdraw a call.
7. A region is shown as underrepresented exactly when it has a smaller part of the counted
   stations' voters than of all the voters. Where its shade changes within a pixel, that pixel has
   one of the shades that it had there.
8. A row is never passed over in favor of one above it that's dated more than six hours later.
9. No heading in README.md's list of figures, such as `total`, is ever counted as a candidate.
10. A candidate is shown as through, or as out, at exactly the moments when no possible finish could
    make that untrue, even by one vote.
11. Only a correction can take a standing back.
12. `--places` changes no call, band or strip.
13. A report that's ignored leaves no trace in the chart.
14. A file with no repeats has no report ignored, and no line about them in its summary.
15. No row is ever hidden inside another.
16. A row of zeros never counts a station's voters as in, unless its note says that nobody voted.
17. A region that's short throughout a pixel is shaded there.

## Other rules
- A win is more than half of the valid votes. Anything else is a runoff, even exactly half or an
  election with no votes.
- A correction with more votes than voters still replaces the earlier report, so the station is
  outstanding again.
- Reports with the same time take effect together, so there's no call between them. If two are from
  one station, the lower row counts.
- A report is a repeat if its station has already reported the same votes and the same number
  spoiled, whatever its time and note. "Already" goes by time, and at one time by the order of the
  rows.
- A repeat is ignored, unless it takes its station back: it has the figures of the station's lowest
  row for that time, and the station's last report that wasn't ignored has others. Then it's a
  correction like any other, even if only `spoiled` differs, or both have more votes than voters.
- If any reports were ignored, the summary's last line says how many.
- A repeat is checked for mistakes like any row, so it can be misdated, or show that another is.
- The refusal for a misdated row names the first such row, and the latest-dated one above it for its
  station. If the file has another mistake too, that one is given instead.
- A time may have a fraction of a second. It counts, and is shown, to the millisecond.
- A time is shown with its day if the reports that aren't ignored span 24 hours, and its year if
  they span 365 days.
- Names and headings match whatever their case and the spaces around them, and a run of spaces,
  tabs and no-break spaces counts as one space. `i`, `I`, `İ` and `ı` are one letter. Two stations
  or two headings that match are refused as duplicates.
- A name is shown as it was typed, and a region as it was typed first.
- A figure's heading is refused with any spacing or none, as in `TotalVotes` or `Turn out`.
- A station may have no registered voters, but the whole election has to have some.
- A band says "all in" once every station is in, and "no voters left" while the only stations
  outstanding have no voters.
- An empty cell for a candidate is a mistake and not a zero. An empty `spoiled` cell is a zero.
- The note `nobody voted` may have any spacing or none, but nothing else, not even a full stop. Each
  row of zeros needs its own, even a repeat. On a row with votes, it's a note like any other.
- A line break is refused even at the edge of a cell, in a column that isn't used or in a row
  that's otherwise blank, and before any other mistake in its row. A quote that's never closed, and
  a CR outside quotes, get the same advice.
- No number, and no total of registered voters, may be above 2^56, so that sums stay exact.
- Only the last eight changes of call get a flag. Earlier ones have a line and a tooltip.
- Marks share a tooltip if they're within six pixels of the first, until it has twelve lines. Those
  in one pixel always share, and a browser may cut a tooltip of more than about 1,000 characters.
  Near a mark, its tooltip is shown in place of that of a call's line.
- A worst finish is rounded down and a best finish up, to a tenth of a percent. So a winner by one
  vote can show "worst 50.0%", and the line under the headline gives the whole votes.
- A region's "% in" is rounded down. No region is underrepresented before a station is counted.
- With `--places N`, a candidate is through if in every finish they win, or else nobody wins and
  fewer than N rivals have as many votes or more. They're out if in every finish a rival wins or at
  least N rivals have more. Otherwise they're in doubt. A tie is never broken.
- N is a whole number from 2 up, and may exceed the number of candidates. One that doesn't fit in 63
  bits is a wrong command line.
- Each change of standing has a line in the summary, after any call at that time. One away from
  through or out ends with ", after a correction". It gets no flag in the chart.
- The line that says who is in the runoff, and who is contending, appears only while a runoff is
  certain.
- "needs" gives the fewest outstanding voters whose votes would put a candidate through, whatever
  the rest do. If all wouldn't be enough, they "can at best tie for a place", or with no voter
  outstanding are "tied for a place".
- Panels are drawn in order of votes, and regions in the order of the stations file. Wherever
  candidates are listed in words, they're in the order of the columns.
- The widths of names are estimates, so a long one can run into the plot, and a flag is cut at about
  150 characters. The tooltips have the whole text.
- A strip's pixel has the shade that its region had at the middle of that pixel.
- A stretch of a call's or a standing's bar is drawn to scale, but at least a tenth of a pixel wide.
  So a very short one may be too narrow to see.
- It's meant for up to a few hundred regions. Memory grows with the regions times the report times.
- `--out` refuses to overwrite either input file.
