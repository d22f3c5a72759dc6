// Election nights as the volunteers write them down, and what the spec says about each minute of
// one. This imports nothing from the program, so that it can't share a mistake with it. Where
// the two have the same name for something, they mean the same by it.
import random

pub data Station { region: Text, registered: Int }
pub data Row { minute: Int, station: Int, votes: List<Int>, spoiled: Int }

// The rows are in the order of the file, which needn't be that of their times.
pub data Night { candidates: List<Text>, stations: List<Station>, rows: List<Row> }

// Reports come in from minute 0 to this one, and midnight falls in between.
pub const last_minute = 7

pub fn clock(minute: Int) -> Text {
  if minute < 4 { "23:{56 + minute}" } else { "00:0{minute - 4}" }
}

// A night is tiny, so that ties, corrections and one ballot too many are all common.
pub fn Night.new(seed: u64) -> Night {
  var rng = random.new(seed)
  names: List<Text> = ["Ana", "Bo", "Cy", "Di"]
  regions: List<Text> = ["North", "South", "Old Town"]
  var night = Night { candidates: names[..2 + rng.below(3)], stations: [], rows: [] }
  for _ in 0..=rng.below(4) {
    night.stations.push(Station { region: regions[rng.below(3)], registered: rng.below(6) })
  }

  // An election with no voters at all is refused, which input.tests covers.
  if night.stations.all(listed => listed.registered == 0) { night.stations[0].registered = 1 }

  for _ in 0..rng.below(20) {
    station = rng.below(night.stations.size)
    registered = night.stations[station].registered
    votes = List.filled(night.candidates.size, 0)
    var row = Row { minute: rng.below(last_minute + 1), station, votes, spoiled: 0 }
    favorite = rng.below(votes.size)
    ballots = if rng.below(2) == 0 { registered } else { rng.below(registered + 3) }
    for _ in 0..ballots {
      match rng.below(6) {
        0 => row.spoiled += 1
        1 | 2 => row.votes[favorite] += 1
        else => row.votes[rng.below(votes.size)] += 1
      }
    }

    night.rows.push(row)
  }

  night
}

// After a region's first station, its spaces are doubled.
pub fn Night.stations_file(self) -> Text {
  var file = "station,region,registered\n"
  for at, listed in @stations {
    is_first = @stations[..at].all(above => above.region != listed.region)
    region = listed.region.replace(" ", if is_first { " " } else { "  " })
    file.add("Station {at},{region},{listed.registered}\n")
  }

  file
}

// The candidates aren't the last columns, and every other row is typed carelessly.
pub fn Night.reports_file(self) -> Text {
  var file = "station,spoiled,{@candidates.join(",")},note,time\n"
  for at, row in @rows {
    is_careless = at % 2 == 1
    station = if is_careless { " STATION  {row.station} " } else { "Station {row.station}" }
    spoiled = if is_careless and row.spoiled == 0 { "" } else { "{row.spoiled}" }
    votes = row.votes.map(each => "{each}").join(",")
    date = if row.minute < 4 { "2026-11-08" } else { "2026-11-09" }
    is_empty = row.votes.sum() + row.spoiled == 0 and @stations[row.station].registered > 0
    note = if is_empty { "nobody voted" } else { "{at}" }
    file.add("{station},{spoiled},{votes},{note},{date} {clock(row.minute)}\n")
  }

  file
}

// Of two rows with one time, the lower counts.
pub fn Night.latest(self, station: Int, minute: Int) -> Row? {
  for earlier in reverse 0..=minute {
    found = @rows.last_where(row => row.station == station and row.minute == earlier)
    if found is some(row) { return row }
  }

  none
}

fn Row.has_figures_of(self, other: Row) -> Bool {
  @station == other.station and @votes == other.votes and @spoiled == other.spoiled
}

// "Already" goes by time, and at one time by the order of the rows.
fn Night.is_repeat(self, at: Int) -> Bool {
  row = @rows[at]
  @rows.any(other => other.has_figures_of(row) and other.minute < row.minute)
    or @rows[..at].any(above => above.has_figures_of(row) and above.minute == row.minute)
}

// A repeat is ignored, unless its station has to go back to those figures. Only the marks and the
// axis are judged by this. The count is judged by every row, so ignoring one mustn't change it.
pub fn Night.without_ignored_rows(self) -> Night {
  var heeded = List<Int>()
  for at in List.filled_by(@rows.size, at => at).sorted_by(at => @rows[at].minute) {
    row = @rows[at]
    goes_back = @latest(row.station, row.minute) is some(due)
      and due.has_figures_of(row)
      and heeded.last_where(other => @rows[other].station == row.station) is some(last)
      and not @rows[last].has_figures_of(row)
    if goes_back or not @is_repeat(at) { heeded.push(at) }
  }

  Night { ..self, rows: heeded.sorted().map(at => @rows[at]) }
}

pub fn Night.is_impossible(self, row: Row) -> Bool {
  row.votes.sum() + row.spoiled > @stations[row.station].registered
}

pub fn Night.is_in(self, station: Int, minute: Int) -> Bool {
  @latest(station, minute) is some(row) and not @is_impossible(row)
}

// What a band says in place of its ends, once no voter is missing.
pub fn Night.closing_words(self) -> Text {
  for station in 0..@stations.size {
    if not @is_in(station, last_minute) { return "no voters left" }
  }

  "all in"
}

pub data Share { part: Int, whole: Int }

fn Share.is_below(self, other: Share) -> Bool { @part * other.whole < other.part * @whole }

fn in_tenths(tenths: Int) -> Text { "{tenths / 10}.{tenths % 10}%" }
pub fn Share.rounded_down(self) -> Text { in_tenths(1000 * @part / @whole) }
pub fn Share.rounded_up(self) -> Text { in_tenths((1000 * @part + @whole - 1) / @whole) }

pub fn Share.rounded(self) -> Text {
  if @whole == 0 { "–" } else { in_tenths((2000 * @part + @whole) / (2 * @whole)) }
}

// The count at one minute, and every set of votes that it could end with.
pub data Tally { votes: List<Int>, missing: Int, finishes: List<List<Int>> }

pub fn Tally.new(votes: [Int], missing: Int) -> Tally {
  Tally { votes, missing, finishes: finishes(votes, missing) }
}

pub fn Night.at(self, minute: Int) -> Tally {
  var votes = List.filled(@candidates.size, 0), missing = 0
  for station, listed in @stations {
    if @is_in(station, minute) and @latest(station, minute) is some(row) {
      for candidate, more in row.votes { votes[candidate] += more }
    } else {
      missing += listed.registered
    }
  }

  Tally(votes, missing)
}

// Whoever isn't given to a candidate has stayed at home or spoiled their ballot.
fn finishes(votes: [Int], missing: Int) -> List<List<Int>> {
  first = votes.first() else return [[]]
  var found = List<List<Int>>()
  for late in 0..=missing {
    for rest in finishes(votes[1..], missing - late) { found.push([first + late] + rest) }
  }

  found
}

// The result that's certain. It's open while the finishes disagree.
pub type Call = open | runoff | win(Int)

pub fn Tally.call(self) -> Call {
  var endings = List<Call>()
  for finish in @finishes {
    winner = finish.find_where(votes => votes > finish.sum() - votes)
    endings.push_unique(if winner is some(found) { :win(found) } else { :runoff })
  }

  if endings is [only] { only } else { :open }
}

// Whether a candidate is sure to win or reach the runoff, or sure to do neither.
pub type Standing = in_doubt | through | out

pub fn Tally.standing(self, candidate: Int, places: Int) -> Standing {
  var is_through = true, is_out = true
  for finish in @finishes {
    winner = finish.find_where(votes => votes > finish.sum() - votes)
    rivals = finish[..candidate] + finish[candidate + 1..]
    level_or_ahead = rivals.count(votes => votes >= finish[candidate])
    ahead = rivals.count(votes => votes > finish[candidate])
    if not (winner == candidate or (winner is none and level_or_ahead < places)) {
      is_through = false
    }

    if not ((winner is not none and winner != candidate) or ahead >= places) { is_out = false }
  }

  if is_through { :through } else if is_out { :out } else { :in_doubt }
}

pub fn Tally.votes_needed(self, candidate: Int, places: Int) -> Int? {
  for more in 0..=@missing {
    var votes = copy @votes
    votes[candidate] += more
    if Tally(votes, @missing - more).standing(candidate, places) == :through { return more }
  }

  none
}

pub fn Tally.share(self, candidate: Int) -> Share {
  Share { part: @votes[candidate], whole: @votes.sum() }
}

// The worst and the best finish. Both are zero if the count has ended with no votes.
pub fn Tally.range(self, candidate: Int) -> (Share, Share) {
  shares = @finishes
    .map(finish => Share { part: finish[candidate], whole: finish.sum() })
    .filter(share => share.whole > 0)
  var worst = shares.first() else Share { part: 0, whole: 1 }
  var best = worst
  for share in shares {
    if share.is_below(worst) { worst = share }
    if best.is_below(share) { best = share }
  }

  (worst, best)
}

// In the order of the stations file.
pub fn Night.regions(self) -> List<Text> {
  Set.of(@stations.map(listed => copy listed.region)).keys()
}

// How many of the voters are at counted stations, in one region or else everywhere.
pub fn Night.counted(self, minute: Int, region: Str? = none) -> Share {
  var counted = Share { part: 0, whole: 0 }
  for station, listed in @stations {
    if region is some(name) and name != listed.region { continue }
    counted.whole += listed.registered
    if @is_in(station, minute) { counted.part += listed.registered }
  }

  counted
}

// What the legend should say of a region's shade.
pub fn Night.representation(self, region: Str, minute: Int) -> Text {
  (here, everywhere) = (@counted(minute, region), @counted(minute))
  of_count = Share { part: here.part, whole: everywhere.part }
  for (percent, meaning) in [
    (50, "under half of its share"),
    (80, "under 80% of its share"),
    (100, "a little short"),
  ] {
    if of_count.is_below(Share { part: percent * here.whole, whole: 100 * everywhere.whole }) {
      return meaning
    }
  }

  "fair share or more"
}

// A minute at which the call changed.
pub data Change { minute: Int, before: Call, after: Call }

pub fn Night.changes(self) -> List<Change> {
  var changes = List<Change>(), before = @at(-1).call()
  for minute in 0..=last_minute {
    after = @at(minute).call()
    if after != before { changes.push(Change { minute, before, after }) }
    before = after
  }

  changes
}

pub fn Night.change_news(self, change: Change) -> Text {
  if change.after == :open { return "Call withdrawn by a correction" }
  called = @announce(change.after)
  if change.before == :open { called } else { "Call reversed by a correction. {called}" }
}

pub fn Night.headline(self) -> Text {
  if @changes().last() is some(change) and change.after != :open {
    return "{@announce(change.after)}, since {clock(change.minute)}"
  }

  if @rows.is_empty() { "No reports yet" } else { "No result is certain yet" }
}

fn Night.announce(self, call: Call) -> Text {
  if call is :win(winner) {
    "{@candidates[winner]} is certain to win"
  } else {
    "A runoff is certain"
  }
}

// A minute at which a candidate's standing changed.
pub data Turn { minute: Int, candidate: Int, before: Standing, after: Standing }

// In time order, and then in the order of the columns.
pub fn Night.turns(self, places: Int) -> List<Turn> {
  var turns = List<Turn>(), standings = List.filled(@candidates.size, Standing.in_doubt)
  for minute in -1..=last_minute {
    tally = @at(minute)
    for candidate, edit before in standings {
      after = tally.standing(candidate, places)
      if after != before { turns.push(Turn { minute, candidate, before, after }) }
      before = after
    }
  }

  turns
}

pub fn Night.turn_news(self, turn: Turn) -> Text {
  name = @candidates[turn.candidate]
  match (turn.before, turn.after) {
    (:in_doubt, :through) => "{name} is through"
    (:in_doubt, :out) => "{name} is out"
    (_, :through) => "{name} is through, after a correction"
    (_, :out) => "{name} is out, after a correction"
    (_, :in_doubt) => "{name} is in doubt again, after a correction"
  }
}

// The line under the headline, if there is one.
pub fn Night.lineup(self, places: Int) -> Text? {
  tally = @at(last_minute)
  if tally.call() != :runoff { return none }

  var through = List<Text>(), contending = List<Text>()
  for candidate, name in @candidates {
    match tally.standing(candidate, places) {
      :through => through.push(name)
      :in_doubt => contending.push(name)
      :out => {}
    }
  }

  if contending.is_empty() { return "In the runoff: {through.join(", ")}." }
  if through.is_empty() { return "Contending: {contending.join(", ")}." }
  "In the runoff: {through.join(", ")}. Contending: {contending.join(", ")}."
}

// The words that end a candidate's line.
pub fn Night.last_words(self, candidate: Int, places: Int) -> Text {
  tally = @at(last_minute)
  since = @turns(places).last_where(turn => turn.candidate == candidate)?.minute else -1
  match tally.standing(candidate, places) {
    :through => "through since {clock(since)}"
    :out => "out since {clock(since)}"
    :in_doubt => match tally.votes_needed(candidate, places) {
      some(1) => "needs 1 more vote to be through"
      some(more) => "needs {more} more votes to be through"
      none if tally.missing > 0 => "can at best tie for a place"
      none => "tied for a place"
    }
  }
}

// The tests that draw on these nights would pass idly if nothing happened in them.
test "the nights are eventful" {
  nights = List.filled_by(40, seed => Night(u64(seed)))
  changes = nights.flat_map(night => night.changes())
  expect changes.count(change => change.after is :win(_)) >= 10
  expect changes.count(change => change.after == :runoff) >= 10
  expect changes.count(change => change.after == :open) >= 5
  expect changes.count(change => change.before != :open and change.after != :open) >= 5

  only_spoiled_ballots_are_too_many = nights.sum(
    night => night.rows.count(
      row => night.is_impossible(row) and not night.is_impossible(Row { ..row, spoiled: 0 })
    )
  )
  expect only_spoiled_ballots_are_too_many >= 5

  closed = nights.filter(night => night.at(last_minute).missing == 0)
  expect Set.of(closed.map(night => night.closing_words())).size == 2

  shades = nights.flat_map(night => night.regions().map(name => night.representation(name, 5)))
  expect Set.of(shades).size == 4

  turns = nights.flat_map(night => night.turns(2))
  expect Set.of(turns.map(turn => (turn.before, turn.after))).size == 6

  var ignored = 0, repeats = 0
  for night in nights {
    ignored += night.rows.size - night.without_ignored_rows().rows.size
    for at in 0..night.rows.size {
      if night.is_repeat(at) { repeats += 1 }
    }
  }

  expect ignored >= 10 and repeats - ignored >= 10
}
