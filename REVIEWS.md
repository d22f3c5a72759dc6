# Reviews

## 2027-01-08, at 40440d0
Three bugs were found, all in the reading of files or the drawing, which aren't proved.

**Tried, with nothing wrong:**
- 2,000 random small elections with corrections, repeats, ties and rows out of order, against a new
  model that tries every finish. Every change of call and of standing matched, and entering a log's
  last rows twice never changed the chart.
- Years 0 to 9999, numbers at 2^56, the largest `--places`, no reports, no votes and exactly half.
- Markup and control characters in names, a byte-order mark, CRLF, Latin-1, and ditto marks.
- `--out` through a symbolic and a hard link to an input, a full disk, reports from a pipe, the two
  files swapped, and the chart given back as input.
- Both demos in a browser, and 100,000 stations: 0.3 s with 5 candidates, and 0.8 s with 12.

### Bugs
**1. In a large count, a region that's short all night can be drawn as having its fair share.**

    import datetime as d
    with open('stations.csv', 'w') as f:
        f.write('station,region,registered\n')
        for i in range(100000):
            f.write(f"S{i},{'South' if i % 4 == 3 or i >= 66666 else 'North'},1000\n")
    with open('reports.csv', 'w') as f:
        f.write('time,station,Ana,Bo\n')
        for i in range(60000):
            f.write(f"{d.datetime(2026, 11, 8, 20) + d.timedelta(seconds=i)},S{i},400,300\n")

- Right: South's strip is shaded from 20:00 on. It has half of the voters, and never more than a
  quarter of those counted (rule 7 in NOTES.md).
- Seen: in a browser it's "fair share or more" from 20:00 until the last report, nearly 17 hours
  later. In the SVG, 29,999 of its 30,000 shaded rectangles have `width="0.0"`.
- This input keeps South at the edge between two shades. In six counts of 100,000 stations with
  random times, about 100 to 150 rectangles had no width, across under 3 pixels of any one strip.

**2. Two ditto marks and a missing cell hide a whole correction, and the wrong winner is called.**
The stations are Mill with 100 voters, Quay with 50 and Farm with 10.

    time,station,note,Ana,Bo
    2026-11-08 20:05,Mill,,85,10
    2026-11-08 20:10,Farm,",5
    2026-11-08 20:30,Mill,misheard,18,80
    2026-11-08 20:40,Quay,",4,3

- Right: the file is refused, as it is when Farm's row ends in `5,1`. README.md says that every whole
  row is read or the file is refused, and that stray quotes can hide only a row that lacks a cell.
  The last two rows are whole, and with them Bo is certain to win.
- Seen: exit 0 and "Ana is certain to win, since 20:05", with no warning. Mill's correction is lost,
  and Quay's figures are counted as Farm's.

**3. A Turkish name in capitals doesn't match itself, and splits a region.** Mill and Quay each
report 60 and 30 at 20:05.

    station,region,registered
    Mill,İzmir,100
    Farm,İZMİR,100
    Quay,Ankara,100
    Dock,ANKARA,100

- Right: two regions, each 50% in and neither shaded. NOTES.md says that names match whatever their
  case.
- Seen: three regions, with no warning. İzmir is 100% in, and İZMİR is 0% in and shaded darkest. A
  report from `İZMİR` for a station called `İzmir` is refused as unknown.

### For the owner to decide
Each was tried. Unless it says otherwise, Mill has 100 voters and Quay 50, Bo has 10 votes in each of
Mill's reports, and there's no warning.

- **An overlapping log can undo a correction.** Mill reports 85 for Ana at 20:05, and corrects it to
  58 in the same minute. A second log that has only the first row is joined on. Ana is then "certain
  to win", on an exact copy of a row. The ticket would ignore that copy. It could be ignored even if
  58, 85 and 58 at three different times stays a correction.
- **Stale figures undo a correction:** 85 at 20:05, 58 at 20:30 and 85 at 20:35 call Ana the winner.
  This is the open question in NOTES.md, where the program departs from the ticket.
- **A correction can lose to its report,** and leave Ana called on 85. That happens if both are at
  20:05 in a file that's newest first, if the report is timed 22:05 by mistake for 20:05, or if a
  correction at 00:10 still has the day before's date and is listed above its report of 23:50.
- **A figure's column can turn a win into a runoff.** With `total_votes`, `spoiled_votes`, `totals`,
  `Total valid votes`, `registered voters` or `void` as a column of totals, Ana's 45 to 15 is "A
  runoff is certain". The column does show as a candidate.
- **A file cut inside its last number is accepted.** With Mill at 55 to 45, Quay's `10,35` elects Bo.
  Cut to `10,3`, it gives "Ana is certain to win" and "all in". README.md doesn't list this slip.
- **A station listed with 0 voters never holds up a call.** With only Mill at 55 to 45, and 40 votes
  for Bo from such a station, Ana stays "certain to win". The summary does name the station.
- **Stray quotes hide a correction that lacks a cell,** so the call that it withdraws stands.
- **A narrow no-break space or a zero-width space splits a region,** as in bug 3.
- **A wrong year on a station's only row** dates the call a year early.
- **A log joined to a copy of itself is refused** if a station phoned again over six hours later.
- **Many candidates or regions miss the ticket's second.** With `--places 2`, 100,000 stations took
  3 s with 40 candidates and 23 s with 135. With 3,000 regions they took 4 s and 2.3 GB.
