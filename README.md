# Narrowing Vote Count Bands

This command charts an election count while it's still going on, and says when the result became
certain. It's for a group whose volunteers phone in the results from polling stations, and sometimes
correct them later.

A station is **outstanding** until it has reported, and also while its latest report has more ballots
than it has voters. Its registered voters are outstanding too, and each of them could yet vote for
anyone, or not at all. Every way that they could do so is a possible **finish**. A result is certain
when it's the same in every finish, and the program then makes a **call**: either a win, which takes
more than half of the valid votes, or a runoff. A correction can withdraw a call.

## Running it
Give it a file of stations and a file of reports. From the top of this project, run:

    stet build
    tmp/main demo/stations.csv demo/win.csv --out tmp/win.svg

That saves the chart as an SVG, and prints this summary to standard error:

    23:54 Ines Okafor is certain to win
    00:08 Call withdrawn by a correction
    00:32 Ines Okafor is certain to win
    Ines Okafor is certain to win, since 00:32
      Ines Okafor: 58.1%, can finish 55.5% to 60.0%
      Martin Halloran: 25.2%, can finish 24.0% to 28.5%
      Priya Sandhu: 10.2%, can finish 9.7% to 14.1%
      Tomás Reyes: 6.5%, can finish 6.2% to 10.6%
    Uplands Gym stays outstanding: more votes than its 1,461 voters

The first three lines say when the call changed, and the headline after them says how things are now.
Each candidate's line has their share of the votes so far, and their worst and best finish. The last
line names a station that somebody should phone back.

In the chart, each candidate has a panel, where their share runs inside a **band** from their worst
to their best finish. Flags show when a call was made or withdrawn. Strips beneath show which regions
are underrepresented so far. In a browser, hover over a mark beside "Corrections" or "More votes than
voters" to see its time and station. Marks that overlap may share a tooltip, which has a line for
each report, in time order. A browser may cut that short if dozens of reports fall in one pixel.

Without `--out`, the chart goes to standard output.

The exit code is 1 for a mistake in a file, such as an unknown station, and then nothing is drawn.
It's 2 for a wrong command line, an unreadable file or an `--out` that would overwrite either input
file, and 3 if the chart can't be saved.

## Who goes through
`--places N` gives the number of places in the runoff, 2 or more:

    tmp/main demo/stations.csv demo/runoff.csv --places 2 --out tmp/places.svg

Each candidate then has one of three **standings**:

- **Through:** in every possible finish they win, or else nobody wins and fewer than N rivals have as
  many votes or more.
- **Out:** in every possible finish a rival wins, or at least N rivals have more votes.
- **In doubt:** anything else. A tie is never broken.

The summary has a line for each change of standing. While a runoff is certain, a line under the
headline says who is in it and who is contending. Each candidate's line, and their panel, says since
when they've been through or out, or else how many more votes would put them through.

The bar under each panel is full while the candidate is through, and a thin line while they're out.
It's pale where a correction took that back. Hover over it for the times.

## The two files
Both are CSV in UTF-8, with each row on one line. A quoted cell may have commas and doubled quotes.
But a file is refused if any cell or heading has a line break inside it, even an honest note, since
two stray quotes could be hiding the rows between them.

Names and headings match whatever their case and the spaces around them, and a run of spaces counts
as one. `i`, `I`, `İ` and `ı` count as one letter, so `AYDIN` is `Aydın`. Two stations or two
headings that match are refused as duplicates. Names are shown as they were typed.

The stations file lists every station, even those that haven't reported:

    station,region,registered
    Mill,North,100
    Quay,South,50

A station's registered voters are its limit, so list a postal station with the most votes that it
could have. One that's listed with 0 never holds up a call.

The reports file has a row for each report that is phoned in. `spoiled` and `note` are optional, and
**every other column is a candidate**, apart from the figures that are refused below:

    time,station,Ana,Bo,Cy,spoiled,note
    2026-11-08 20:05,Mill,85,10,4,1,
    2026-11-08 20:30,Mill,58,10,4,1,misheard

Here Ana is certain to win at 20:05, and the correction withdraws that at 20:30.

- A station's later report replaces its earlier one. If two have the same time, the lower row counts.
- A repeat, which has the same votes and `spoiled` as an earlier report from its station, is ignored,
  whatever its note. It leaves no trace in the chart, and the summary's last line says how many there
  were, if any. But one that takes its station back to earlier figures, as in 58, 85 and then 58
  again, is a correction.
- Rows may come in any order, so logs can be joined. But the file is refused if a row's time is more
  than six hours before that of a row above it for the same station, since it may be misdated.
- A column for some other figure is refused: `total`, `valid`, `invalid`, `blank`, `spoilt`,
  `rejected`, `turnout` or `registered`, alone or followed by `votes` or `ballots`, and also
  `spoiled votes` and `spoiled ballots`. Put ballots for nobody under `spoiled`, and leave the rest
  out.
- A report with no votes and none spoiled, from a station that has voters, is refused, even if a
  later report replaces it. Leave the row out if nothing is counted yet. If nobody did vote, write
  just `nobody voted` as its note, in any case and spacing, and the station counts as in.
- A station stays outstanding while its votes and spoiled ballots add up to more than its voters.
- Times have a date, optional seconds and no time zone. If the clocks change, keep to the old time.

## Slips that aren't caught
- A time that's wrong by a few hours, or wrong on a station's only row, isn't noticed.
- In a file that's newest first, a correction with the same time as its report loses.
- Stale figures that are phoned in again after their correction undo it.
- An overlapping log can undo a correction made at the same time as its report.
- A file cut inside its last number, or a stations row of totals, isn't noticed.
- A heading outside the list above, such as `sum`, is taken for a candidate.
- A column headed `Note` is never a candidate.
- Curly and straight apostrophes don't match.
- Only a tab and the ordinary no-break space match a space. Unicode's other spaces, such as the
  narrow no-break space, don't, so one of those inside a name can split a region.

## What is proved
Stet's prover has checked these statements for any stations and reports, once they've been read.

- **Misdated rows.** One is found exactly when a row's time is more than six hours before that of a
  row above it for the same station (src/input/misdated.stet). That the file is then refused is only
  tested.
- **Repeats.** Every repeat is ignored, unless it takes its station back to earlier figures. No other
  report is ignored, and ignoring repeats never changes a station's figures at any moment
  (src/repeats.stet).
- **Totals.** At every moment, they equal a fresh count of each station's latest report. A station
  with more votes than voters is outstanding (src/count.stet, src/timeline.stet).
- **Calls.** A win or a runoff is called at the first moment that the outstanding voters can't
  overturn it, and withdrawn at the first that they can. Nothing is called before the first report
  (src/finishes.stet, src/timeline.stet, src/count.stet).
- **Bands.** In whole votes, a band holds every possible finish, and both its ends can be reached
  (src/finishes.stet).
- **Standings.** With `--places`, a candidate is through, or out, at exactly the moments when that
  holds in every possible finish. Everyone starts in doubt (src/finishes.stet, src/standing.stet,
  src/race.stet).
- **Votes needed.** The number is the fewest that put a candidate through, whatever the other voters
  do. It's left out only when all the outstanding voters wouldn't be enough (src/standing.stet).
- **Going back.** A band widens, a call is withdrawn or reversed, or a candidate stops being through
  or out, only at the time of a correction (src/timeline.stet, src/race.stet).
- **Marks.** Ignored repeats aside, "Corrections" has exactly the reports from stations that had
  already reported, and "More votes than voters" has exactly those with too many (src/election.stet).
- **Regions.** At every moment, a region counts as underrepresented exactly when it has a smaller
  part of the counted stations' voters than of all voters. The darker shades begin under 80% and
  under half of its share (src/regions.stet).

The proofs cover what's worked out, and not how it's drawn or worded. They begin once the files are
read and the rows are in time order, so they can't catch a row that was misread. They take it that
the election has a voter, and say nothing about a run that crashes.

## What is only tested
Reading the files is only tested, and so is turning the results into shapes, colors, percentages and
words. It's also only tested that nothing crashes. Each run checks for itself that the reports are in
time order, and that no sum overflows.

The rules for the two files are tried on examples and on generated files. The summary and the chart
are compared with a slow model, which tries every finish of many small elections (src/model.tests).
The summary has to match it word for word. The chart is read back by its own axes and legends
(src/picture.tests), and has to agree to 0.15 of a pixel, or to a pixel for the strips. The scripts in
test/ run the built program on the demos and on counts of 100,000 stations. With five candidates,
such a count takes under a second.

No test renders the SVG. One checks that no rectangle covers a panel or the spot where a label is
placed, and that labels stand out from their background. None would notice text that's too wide.

## Working on it
`stet test --scripts` runs the tests, and `stet prove` checks the proofs. NOTES.md has the rules that
must always hold, and the finer ones that aren't given here.

Start reading at `run` in src/main.stet. It reads the files (src/input/), leaves out the repeats
(src/repeats.stet), and replays the count (src/timeline.stet) and the standings (src/race.stet). Then
it draws the chart (src/chart.stet) and words the summary (src/summary.stet). A rule's tests are in
the .tests file beside its module.
