# Narrowing Vote Count Bands

Draws an election count in progress as an SVG. Each candidate's share runs inside a band from their
worst to their best possible finish. Flags mark when a win (more than half of the valid votes) or a
runoff became certain, and when a correction withdrew that call. Strips beneath show which regions
are underrepresented so far.

    stet build
    tmp/main demo/stations.csv demo/win.csv --out tmp/win.svg
    tmp/main demo/stations.csv demo/runoff.csv > tmp/runoff.svg
    tmp/main demo/stations.csv demo/runoff.csv --places 2 --out tmp/places.svg

A summary goes to standard error, and names the stations that need a call back. In a browser, hover
over a mark under "Corrections" or "More votes than voters" to see its time and station. Marks that
overlap may share a tooltip, which has a line for each report, in time order. A browser may cut that
short if dozens of reports fall in one pixel.

## Who goes through
`--places N` gives the number of places in the runoff, 2 or more. Each candidate then has a standing:

- **Through:** in every possible finish they win, or else nobody wins and fewer than N rivals have as
  many votes or more.
- **Out:** in every possible finish a rival wins, or at least N rivals have more votes.
- **In doubt:** anything else. A tie is never broken.

The summary has a line for each change of standing. While a runoff is certain, a line under the
headline says who is in it and who is contending. Each candidate's line, and their panel, says since
when they've been through or out, or else how many more votes would put them through.

The bar under each panel is full while the candidate is through, and a thin line while they're out.
It's pale where a correction took that back. Hover over it for the times.

## The two files
Both are CSV in UTF-8, with each row on one line. A quoted cell may have commas and doubled quotes.
But a file is refused if any cell or heading has a line break inside it, even an honest note, since
two stray quotes could be hiding the rows between them.

Names and headings match whatever their case and the spaces around them, and a run of spaces counts
as one. `i`, `I`, `İ` and `ı` count as one letter, so `AYDIN` is `Aydın`. Two stations or two
headings that match are refused as duplicates. Names are shown as they were typed.

The stations file lists every station, even those that haven't reported:

    station,region,registered
    Mill,North,100
    Quay,South,50

A station's registered voters are its limit, so list a postal station with the most votes that it
could have. One that's listed with 0 never holds up a call.

The reports file has a row for each phone call. `spoiled` and `note` are optional, and
**every other column is a candidate**, apart from the figures that are refused below:

    time,station,Ana,Bo,Cy,spoiled,note
    2026-11-08 20:05,Mill,85,10,4,1,
    2026-11-08 20:30,Mill,58,10,4,1,misheard

Here Ana is certain to win at 20:05, and the correction withdraws that at 20:30.

- A station's later report replaces its earlier one. If two have the same time, the lower row counts.
- A repeat, which has the same votes and `spoiled` as an earlier report from its station, is ignored,
  whatever its note. It leaves no trace in the chart, and the summary's last line says how many there
  were, if any. But one that takes its station back to earlier figures, as in 58, 85 and then 58
  again, is a correction.
- Rows may come in any order, so logs can be joined. But the file is refused if a row's time is more
  than six hours before that of a row above it for the same station, since it may be misdated.
- A column for some other figure is refused: `total`, `valid`, `invalid`, `blank`, `spoilt`,
  `rejected`, `turnout` or `registered`, alone or followed by `votes` or `ballots`, and also
  `spoiled votes` and `spoiled ballots`. Put ballots for nobody under `spoiled`, and leave the rest
  out.
- A report with no votes and none spoiled, from a station that has voters, is refused, even if a
  later report replaces it. Leave the row out if nothing is counted yet. If nobody did vote, write
  just `nobody voted` as its note, in any case and spacing, and the station counts as in.
- A station stays outstanding while its votes and spoiled ballots add up to more than its voters.
- Times have a date, optional seconds and no time zone. If the clocks change, keep to the old time.

The exit code is 1 for a mistake in a file, such as an unknown station, and then nothing is drawn.
It's 2 for a wrong command line, an unreadable file or an `--out` that would overwrite either input
file, and 3 if the chart can't be saved.

## Slips that aren't caught
- A time that's wrong by a few hours, or wrong on a station's only row, isn't noticed.
- In a file that's newest first, a correction with the same time as its report loses.
- Stale figures that are phoned in again after their correction undo it.
- An overlapping log can undo a correction made at the same time as its report.
- A file cut inside its last number, or a stations row of totals, isn't noticed.
- A heading outside the list above, such as `sum`, is taken for a candidate.
- A column headed `Note` is never a candidate.
- Curly and straight apostrophes don't match.
- Only a tab and the ordinary no-break space match a space. Unicode's other spaces, such as the
  narrow no-break space, don't, so one of those inside a name can split a region.

## How sure it is
**Proved,** for any stations and reports once they've been read:
- **Misdated rows.** One is found exactly when a row's time is more than six hours before that of a
  row above it for the same station (src/input/misdated.stet). That the file is then refused is only tested.
- **Repeats.** Every repeat is ignored, unless it takes its station back to earlier figures. No other
  report is ignored, and ignoring repeats never changes a station's figures at any moment
  (src/repeats.stet).
- **Totals.** At every moment, they equal a fresh count of each station's latest report. A station
  with more votes than voters is outstanding (src/count.stet, src/timeline.stet).
- **Calls.** A win or a runoff is called at the first moment that the missing voters can't overturn
  it, and withdrawn at the first that they can. Nothing is called before the first report
  (src/tally.stet, src/timeline.stet, src/count.stet).
- **Bands.** In whole votes, a band holds every possible finish, and both its ends can be reached
  (src/tally.stet).
- **Standings.** With `--places`, a candidate is through, or out, at exactly the moments when that
  holds in every possible finish. Everyone starts in doubt (src/finishes.stet, src/standing.stet,
  src/race.stet).
- **Votes needed.** The number is the fewest that put a candidate through, whatever the other voters
  do. It's left out only when all the missing voters wouldn't be enough (src/standing.stet).
- **Going back.** A band widens, a call is withdrawn or reversed, or a candidate stops being through
  or out, only at the time of a correction (src/timeline.stet, src/race.stet).
- **Marks.** Ignored repeats aside, "Corrections" has exactly the reports from stations that had
  already reported, and "More votes than voters" has exactly those with too many (src/election.stet).
- **Regions.** At every moment, a region counts as underrepresented exactly when it has a smaller
  part of the counted stations' voters than of all voters. The darker shades begin under 80% and
  under half of its share (src/regions.stet).

The proofs cover what's worked out, and not how it's drawn or worded. They begin once the files are
read and the rows are in time order, so they can't catch a row that was misread. They take it that
the election has a voter, and say nothing about a run that crashes.

**Only tested:** reading the files, turning the results into shapes, colors, percentages and words,
and that nothing crashes.
- With stray quotes in any column, and rows with too few cells or too many, every line is read as a
  row or the file is refused. A line break in any cell is refused with its line (src/input.tests).
- With figures and notes drawn, a row of zeros is refused just when its station has voters and its
  note isn't `nobody voted` (src/input.tests).
- With times drawn over a whole day, a file is refused just when a row is misdated, and the message
  has the right station and lines (src/input.tests).
- Every heading in the list of figures is refused, in several cases and spacings (src/input.tests).
- Names that differ in their runs of spaces, tabs and no-break spaces, or in their form of `i`,
  match everywhere in both files (src/input.tests).
- A model that tries every finish (src/model.tests) writes the two files for small elections, with
  corrections, repeats, spoiled ballots and rows out of order. The summary has to match it word for
  word.
- The SVG for those files is read back by its own axes and legend (src/picture.tests). Just before
  and after each minute, every band, share and the "Result certain" bar has to agree with the
  model to 0.15 of a pixel, and every strip to a pixel. The headings, the figures, and the flags
  and marks have to agree too.
- Each pixel of a strip has a shade that its region had in that pixel, even if the shade changes many
  times there (src/strips.tests). So a region that's short all through a count of 100,000 stations
  is shaded all through it (test/short_all_night.py).
- With reports from no time to minutes apart, the tooltip that's on top at each mark has to name that
  mark's report (src/marks.tests).
- With `--places`, the summary has to match that model too, and so do the bars, their tooltips and
  the chart's words (src/places.tests). The calls, bands and strips pass the same checks as without.
- The chart is byte for byte the same without the rows that were ignored, and the summary gives their
  number (src/main.tests).
- A count of 100,000 stations and five candidates, which takes under a second, has its call, bands,
  shares and standings checked. A second, overlapping log changes only the summary's last line
  (test/national.py).

No test renders the SVG. One checks that no rectangle covers a panel or the spot where a label is
placed, and that labels stand out from their background. None would notice text that's too wide.

**Checked at run time:** that the reports are in time order, and that no sum overflows.
