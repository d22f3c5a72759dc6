# Reviews

## 2027-01-08, at 40440d0
Three bugs were found, all in the reading of files or the drawing, which aren't proved.

**Tried, with nothing wrong:**
- 2,000 random small elections with corrections, repeats, ties and rows out of order, against a new
  model that tries every finish. Every change of call and of standing matched, and entering a log's
  last rows twice never changed the chart.
- Years 0 to 9999, numbers at 2^56, the largest `--places`, no reports, no votes and exactly half.
- Markup and control characters in names, a byte-order mark, CRLF, Latin-1, and ditto marks.
- `--out` through a symbolic and a hard link to an input, a full disk, reports from a pipe, the two
  files swapped, and the chart given back as input.
- Both demos in a browser, and 100,000 stations: 0.3 s with 5 candidates, and 0.8 s with 12.

### Bugs
**1. In a large count, a region that's short all night can be drawn as having its fair share.**

    import datetime as d
    with open('stations.csv', 'w') as f:
        f.write('station,region,registered\n')
        for i in range(100000):
            f.write(f"S{i},{'South' if i % 4 == 3 or i >= 66666 else 'North'},1000\n")
    with open('reports.csv', 'w') as f:
        f.write('time,station,Ana,Bo\n')
        for i in range(60000):
            f.write(f"{d.datetime(2026, 11, 8, 20) + d.timedelta(seconds=i)},S{i},400,300\n")

- Right: South's strip is shaded from 20:00 on. It has half of the voters, and never more than a
  quarter of those counted (rule 7 in NOTES.md).
- Seen: in a browser it's "fair share or more" from 20:00 until the last report, nearly 17 hours
  later. In the SVG, 29,999 of its 30,000 shaded rectangles have `width="0.0"`.
- This input keeps South at the edge between two shades. In six counts of 100,000 stations with
  random times, about 100 to 150 rectangles had no width, across under 3 pixels of any one strip.

**2. Two ditto marks and a missing cell hide a whole correction, and the wrong winner is called.**
The stations are Mill with 100 voters, Quay with 50 and Farm with 10.

    time,station,note,Ana,Bo
    2026-11-08 20:05,Mill,,85,10
    2026-11-08 20:10,Farm,",5
    2026-11-08 20:30,Mill,misheard,18,80
    2026-11-08 20:40,Quay,",4,3

- Right: the file is refused, as it is when Farm's row ends in `5,1`. README.md says that every whole
  row is read or the file is refused, and that stray quotes can hide only a row that lacks a cell.
  The last two rows are whole, and with them Bo is certain to win.
- Seen: exit 0 and "Ana is certain to win, since 20:05", with no warning. Mill's correction is lost,
  and Quay's figures are counted as Farm's.

**3. A Turkish name in capitals doesn't match itself, and splits a region.** Mill and Quay each
report 60 and 30 at 20:05.

    station,region,registered
    Mill,İzmir,100
    Farm,İZMİR,100
    Quay,Ankara,100
    Dock,ANKARA,100

- Right: two regions, each 50% in and neither shaded. NOTES.md says that names match whatever their
  case.
- Seen: three regions, with no warning. İzmir is 100% in, and İZMİR is 0% in and shaded darkest. A
  report from `İZMİR` for a station called `İzmir` is refused as unknown.

### For the owner to decide
Each was tried. Unless it says otherwise, Mill has 100 voters and Quay 50, Bo has 10 votes in each of
Mill's reports, and there's no warning.

- **An overlapping log can undo a correction.** Mill reports 85 for Ana at 20:05, and corrects it to
  58 in the same minute. A second log that has only the first row is joined on. Ana is then "certain
  to win", on an exact copy of a row. The ticket would ignore that copy. It could be ignored even if
  58, 85 and 58 at three different times stays a correction.
- **Stale figures undo a correction:** 85 at 20:05, 58 at 20:30 and 85 at 20:35 call Ana the winner.
  This is the open question in NOTES.md, where the program departs from the ticket.
- **A correction can lose to its report,** and leave Ana called on 85. That happens if both are at
  20:05 in a file that's newest first, if the report is timed 22:05 by mistake for 20:05, or if a
  correction at 00:10 still has the day before's date and is listed above its report of 23:50.
- **A figure's column can turn a win into a runoff.** With `total_votes`, `spoiled_votes`, `totals`,
  `Total valid votes`, `registered voters` or `void` as a column of totals, Ana's 45 to 15 is "A
  runoff is certain". The column does show as a candidate.
- **A file cut inside its last number is accepted.** With Mill at 55 to 45, Quay's `10,35` elects Bo.
  Cut to `10,3`, it gives "Ana is certain to win" and "all in". README.md doesn't list this slip.
- **A station listed with 0 voters never holds up a call.** With only Mill at 55 to 45, and 40 votes
  for Bo from such a station, Ana stays "certain to win". The summary does name the station.
- **Stray quotes hide a correction that lacks a cell,** so the call that it withdraws stands.
- **A narrow no-break space or a zero-width space splits a region,** as in bug 3.
- **A wrong year on a station's only row** dates the call a year early.
- **A log joined to a copy of itself is refused** if a station phoned again over six hours later.
- **Many candidates or regions miss the ticket's second.** With `--places 2`, 100,000 stations took
  3 s with 40 candidates and 23 s with 135. With 3,000 regions they took 4 s and 2.3 GB.

## 2027-01-08, a second look, at f694638
Two more bugs were found. The code hasn't changed since the review above, so its three still stand.

**Tried, with nothing wrong:**
- 12,000 runs on randomly damaged files, with quotes, markup, escapes and very long names. Each was
  refused with exit 1 and no chart, or gave well-formed SVG. Nothing crashed.
- Numbers with a sign, a point or an exponent, times with a zone or "PM", `24:00`, and a second line
  of headings in a joined log. All are refused.
- `--out` to a folder, a dangling link, a private file, and an input by way of `..`, `/dev/stdin` or
  `/dev/stdout`. Also closed outputs, 20 runs saving to one file at once, and another time zone.
- With `--places 2`: 100,000 stations in 300 regions, newest first, all corrected, all with too many
  votes, and all entered three times at one moment. Each took under half a second. One station that
  reverses the call 100,000 times took 1.3 s.
- In a browser: long and right-to-left names, a count of ten days, and one of 500 stations.

### Bugs
**1. After a cell with a line break, two ditto marks hide a whole row, and a false win is called.**
Unlike in bug 2 above, no row lacks a cell. The stations are Mill with 100 voters, Quay with 50, and
Old Farm with 10, whose name has the same line break in both files.

    time,station,Ana,Bo,note
    2026-11-08 20:05,Mill,85,10,
    2026-11-08 20:10,"Old
    Farm",5,1,"
    2026-11-08 20:30,Mill,18,80,"

- Right: the file is refused, as it is when the name is on one line. NOTES.md allows line breaks in
  a quoted cell, and README.md says that with stray quotes in the notes, every whole row is read or
  the file is refused. Without the two ditto marks, Bo is certain to win.
- Seen: exit 0 and "Ana is certain to win, since 20:05", with no warning. Mill's correction is lost.

The stations file can lose a station in the same way. Here the only report is Mill's 85 to 10:

    station,address,region,registered
    Mill,Mill Lane,North,100
    Farm,"Old Barn
    Farm Road",",200
    Quay,Dock Street,",50

- Right: the file is refused, as it is when the address is on one line. With `North` for the ditto
  marks, 250 voters are outstanding and nothing is certain (rule 1 in NOTES.md).
- Seen: exit 0, "Ana is certain to win" and "1 of 2 stations in", with 50 voters outstanding. The
  only other sign is a region in the chart called `,200 Quay,Dock Street,`.

**2. Of two corrections in one minute, only one can be seen, and it may not be the one that withdrew
the call.** The stations are Mill with 100 voters, Quay with 50 and Farm with 60.

    time,station,Ana,Bo
    2026-11-08 20:05,Mill,85,10
    2026-11-08 20:10,Quay,5,5
    2026-11-08 20:30,Mill,58,10
    2026-11-08 20:30,Quay,5,6

- Right: hovering at 20:30 names Mill as well as Quay. README.md says "hover over a correction to see
  its station", and it's Mill's correction that withdraws Ana's win.
- Seen: in Chromium, every pixel of the mark gives "20:30 · Quay" or the call's own tooltip. Mill
  isn't named in the summary or anywhere else that can be seen, so Quay seems to be the cause. The
  lane does say "2 reports".
- In a count of 500 stations with 25 corrections at random minutes of one hour, 5 couldn't be reached.

### For the owner to decide
These are beside those above. Each was tried. Unless it says otherwise, Mill has 100 voters and
Quay 50, and there's no warning.

- **A row of zeros counts its station as in.** With Mill at 55 to 45, `0,0` entered for Quay to mean
  "nothing yet" gives "Ana is certain to win" and "all in". A sheet filled with zeros beforehand
  gives "A runoff is certain". README.md doesn't list this slip.
- **A stations file cut inside its last number is accepted.** With Mill at 85 to 10, Quay's 500
  voters cut to 50 make Ana "certain to win".
- **A candidate called Note is dropped.** Under `time,station,Ana,Bo,Note`, the votes 30, 15 and 95
  give "Ana is certain to win". A `note` column that holds only numbers could be refused.
- **A thousands comma can shift a row that leaves off its note.** Under `Ana,Bo,spoiled,note`, at a
  station of 2,000 voters, `1,200,300,5` is read as 1 for Ana and 200 for Bo, who is called.
- **A row of totals in the stations file is taken for a station.** With `Total,All,150`, a finished
  count of 125 to 15 stays at "No result is certain yet". The summary doesn't say who is missing.
- **An address of two lines can be refused as a hidden row,** if it's the last of four columns and its
  second line is `12, Rue Haute, Lyon, France`. NOTES.md names this cost.
- **A curly apostrophe splits a region:** `St John's` and `St John’s` are two.
- **One late report squeezes the night.** With a report ten days later, the demo's night is 15 pixels
  wide, and the 14 minutes between its first call and the withdrawal are under one.
- **Some names are hard to read.** Two that begin `Democratic Party of the People` get the same label
  on their panels. Two with commas give "In the runoff: Silva, Ana, Lee, Bo." A tab or a line break
  in a candidate's heading is `�` in the summary.
