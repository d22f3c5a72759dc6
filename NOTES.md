# Notes

## Open questions
- **Should a tab or a no-break space inside a name match a space?** Today it doesn't, since a file
  with no doubled space has to keep its chart. So "Old Town" pasted once with a no-break space is a
  second region, with a strip that has the same label.

## Rules that must always hold
1. A win or a runoff is never called while the voters at the missing stations could overturn it,
   even by one vote.
2. A result is called at the first moment that it's certain, and withdrawn at the first that it
   isn't.
3. Every finish that's still possible is inside a candidate's band, and both ends can be reached.
4. A station counts once, with its latest report.
5. A station whose latest report has more votes than voters adds no votes, and all its voters are
   outstanding.
6. Only a correction can widen a band or withdraw a call.
7. A region is shown as underrepresented exactly when it has a smaller part of the counted
   stations' voters than of all the voters.
8. A row is never passed over in favor of one above it that's dated more than six hours later.
9. No heading in README.md's list of figures, such as `total`, is ever counted as a candidate.

## Other rules
- A win is more than half of the valid votes. Anything else is a runoff, even exactly half or an
  election with no votes.
- A correction with more votes than voters still replaces the earlier report, so the station is
  outstanding again.
- Reports with the same time take effect together, so there's no call between them. If two are from
  one station, the lower row counts.
- The refusal for a misdated row names the first such row, and the latest-dated one above it for its
  station. If the file has another mistake too, that one is given instead.
- A time may have a fraction of a second. It counts, and is shown, to the millisecond.
- A time is shown with its day if the reports span 24 hours, and its year if they span 365 days.
- Names and headings match whatever their case and the spaces around them, and a run of spaces
  counts as one. Two stations or two headings that match are refused as duplicates.
- A name is shown as it was typed, and a region as it was typed first.
- A figure's heading is refused with any spacing or none, as in `TotalVotes` or `Turn out`.
- A station may have no registered voters, but the whole election has to have some.
- A band says "all in" once every station is in, and "no voters left" while the only stations
  outstanding have no voters.
- An empty cell for a candidate is a mistake and not a zero. An empty `spoiled` cell is a zero.
- A quoted cell may have line breaks. But the file is refused if they leave lines that each look
  like a whole row, with enough cells and a number, since stray quotes may be hiding a row.
- No number, and no total of registered voters, may be above 2^56, so that sums stay exact.
- Only the last eight changes of call get a flag. Earlier ones have a line and a tooltip.
- A worst finish is rounded down and a best finish up, to a tenth of a percent. So a winner by one
  vote can show "worst 50.0%", and the line under the headline gives the whole votes.
- A region's "% in" is rounded down. No region is underrepresented before a station is counted.
- A runoff call doesn't say who is in the runoff.
- Candidates are drawn in order of votes, and regions in the order of the stations file.
- The widths of names are estimates, so a long one can run into the plot, and a flag is cut at about
  150 characters. The tooltips have the whole text.
- It's meant for up to a few hundred regions. Memory grows with the regions times the report times.
- `--out` refuses to overwrite either input file.
