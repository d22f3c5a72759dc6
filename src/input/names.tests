import server/scenarios
import ../main { run_on }
import ../samples { mill_and_quay }
import ../svg
import ./helpers { problem_in }
import ./reports { parse_reports }
import ./stations { parse_stations }

// Tries two spellings as regions, as stations, in a report, and as headings of both files.
fn expect_to_match(one: Text, other: Text, is_same: Bool) {
  regions = parse_stations("station,region,registered\nA,{one},1\nB,{other},1").regions
  expect regions == if is_same { [one][..] } else { [one, other][..] }

  listed = "station,region,registered\n{one},North,1\n"
  expect problem_in("{listed}{other},North,1").ends_with("is listed twice") == is_same
  expect (problem_in(listed, "time,station,Ana,Bo\n2026-11-08 20:00,{other},1,0") == "no problem")
    == is_same

  for problem in [
    problem_in("station,region,registered,{one},{other}\nMill,North,1,,"),
    problem_in(mill_and_quay, "time,station,{one},{other}"),
  ] {
    expect problem.starts_with(if is_same { "two columns are called" } else { "no problem" })
  }
}

test "a doubled space doesn't split a region" with scenarios {
  stations = "station,region,registered\nMill,Old Town,100\nQuay,Old  Town,50"
  picture = run_on("time,station,Ana,Bo\n2026-11-08 20:05,Mill,85,10", stations).picture()
  expect picture.labels("Old  Town").is_empty()

  name = picture.label("Old Town")
  expect picture.beside(name, "text").map(label => label.text) == ["66.6% in"]
  expect picture.beside(name, "rect").map(rect => rect.get("fill")) == [svg.paper, svg.wash]
}

test "a doubled space doesn't hide a station's name" with scenarios {
  ran = run_on(
    "time,station,Ana,Bo\n2026-11-08 20:05,Mill,85,10\n2026-11-08 20:30,Old  Quay,40,10\n",
    stations: "station,region,registered\nMill,Old Town,100\nOld Quay,Old  Town,50\n",
  )
  expect ran.summary().contains("Ana: 86.2%, all in")
}

test "a tab or a no-break space doesn't hide a station's name" with scenarios {
  ran = run_on(
    """
      time,station,Ana,Bo
      2026-11-08 20:05,Old\u{a0}Mill,85,10
      2026-11-08 20:30,Old \tQuay,40,10
      """,
    stations: "station,region,registered\nOld Mill,North,100\nOld Quay,South,50\n",
  )
  expect ran.summary() == """
    20:05 Ana is certain to win
    Ana is certain to win, since 20:05
      Ana: 86.2%, all in
      Bo: 13.8%, all in
    """
}

table Gap        | typed: Str   | counts_as: Str {
  space          | " "          | " "
  two_spaces     | "  "         | " "
  five_spaces    | "     "      | " "
  no_space       | ""           | ""
  tab            | "\t"         | " "
  no_break_space | "\u{a0}"     | " "
  mixed          | " \t\u{a0} " | " "
  thin_space     | "\u{2009}"   | "\u{2009}"
}

test "wherever names are matched, a run of spaces, tabs and no-break spaces is one space" {
  first = [each(Gap.all), each(Gap.all)]
  second = [each(Gap.all), each(Gap.all)]
  one = "Old{first[0].typed}Mill{first[1].typed}Été"
  other = "OLD{second[0].typed}MILL{second[1].typed}ÉTÉ"
  is_same = first.map(gap => copy gap.counts_as) == second.map(gap => copy gap.counts_as)
  expect_to_match(one, other, is_same)
}

test "a Turkish name in capitals is the same region, and the same station" with scenarios {
  stations = """
    station,region,registered
    Çiğli,İzmir,100
    Farm,İZMİR,20
    Nazilli,Aydın,20
    Kuşadası,AYDIN,100
    """
  reports = """
    time,station,Ana,Bo
    2026-11-08 20:05,ÇİĞLİ,70,25
    2026-11-08 20:30,KUŞADASI,60,30
    """
  ran = run_on(reports, stations)
  expect ran.summary() == """
    20:30 Ana is certain to win
    Ana is certain to win, since 20:30
      Ana: 70.3%, can finish 57.7% to 75.6%
      Bo: 29.7%, can finish 24.4% to 42.3%
    """

  picture = ran.picture()
  strips = picture.texts().filter(label => label.text.ends_with("% in"))
  expect strips.flat_map(label => picture.beside(label, "text").map(name => name.text))
    == ["İzmir", "Aydın"]
}

table Letter             | typed: Str | counts_as: Str {
  small                  | "i"        | "i"
  capital                | "I"        | "i"
  dotted_capital         | "İ"        | "i"
  dotless                | "ı"        | "i"
  capital_and_dot        | "I\u{307}" | "i"
  small_and_dot          | "i\u{307}" | "i"
  circumflex             | "î"        | "î"
  dotless_and_circumflex | "ı\u{302}" | "î"
  dotted_and_circumflex  | "İ\u{302}" | "î"
  other_dotted_letter    | "ż"        | "ż"
  other_letter           | "z"        | "z"
}

test "wherever names are matched, i, I, İ and ı are one letter" {
  (first, second) = (each(Letter.all), each(Letter.all))
  expect_to_match(
    "{first.typed}ğd{first.typed}r",
    "{second.typed}ĞD{second.typed}R",
    first.counts_as == second.counts_as,
  )
}

test "a heading that we know may have any of those letters" {
  i = each("i", "I", "İ", "ı")
  register = parse_stations("STAT{i}ON,REG{i}ON,REG{i}STERED\nMill,North,9")
  reports = "T{i}ME,STAT{i}ON,SPO{i}LED,Al{i},Bo\n2026-11-08 20:00,M{i}ll,3,1,2"
  election = parse_reports(reports, register)
  expect election.candidates == ["Al{i}", "Bo"] and election.reports[0].ballots.spoiled == 3
  expect problem_in(mill_and_quay, "time,station,Ana,Bo,{i}nval{i}d").contains("isn't a candidate")
}

test "a duplicate heading keeps its spelling in the message" {
  expect problem_in(mill_and_quay, "time,station,AYDIN,Aydın") == `two columns are called "aydın"`
}

test "two candidates whose names match are refused" with scenarios {
  expect run_on("time,station,AYDIN,Aydın\n2026-11-08 20:05,Mill,85,10\n").refusal()
    == `reports: two columns are called "aydın"`
}
