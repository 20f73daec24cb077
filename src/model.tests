// Plays generated games and amendments against a slow model, which is written from the rules in
// README.md and calls none of the program's code.
import ./amendment
import ./audit
import ./commands
import ./contradictions
import ./game { Game }
import ./game_file
import ./rewrite

// The limits are small and the players few, so that short games reach the bonus and foul-outs.
pub const team_limit = 1
const player_limit = 2

pub table Name | is_home: Bool {
  ann          | true
  bea          | true
  cat          | false
  dee          | false
}

pub table Sort   | word: Str   | shots: Int {
  personal       | "personal"  | 0
  offensive      | "offensive" | 0
  double         | "double"    | 0
  and_one        | "and-one"   | 1
  shooting_two   | "shooting2" | 2
  shooting_three | "shooting3" | 3
  flagrant       | "flagrant"  | 2
  technical      | "technical" | 1
  bench          | "bench"     | 1
}

pub data Call { player: Name, sort: Sort, is_void: Bool }

// A `u8` picks one of the fouls so far. `sub` brings a player on for her one teammate.
pub type Action = foul(Call) | free_throw(Name, u8) | play(Name) | sub(Name)

pub type Step =
  | act(Action)
  | foul(Name)
  | cancelled_free_throw(Name, u8)
  | tick
  | buzzer
  | next_period

pub type Amendment = charge(Name, Sort?) | kind(Sort) | void | restore

// A late free throw's time is given from the clock's last reading.
pub type When = same_time | later | too_early
pub type Remedy = cancel | reinstate | shoot(Name, When)

// Each row is a line. The heading's lines and the periods' have no action. The clock is in seconds.
// A deleted foul leaves an empty row that has no line, so that the other fouls keep their labels.
pub data Row {
  text: Text = "",
  action: Action? = none,
  period: Int = 0,
  clock: Int = 0,
  is_cancelled: Bool = false,
  is_deleted: Bool = false,
}

pub fn line_of(rows: [Row], i: Int) -> Int { rows[..i].count(row => not row.is_deleted) + 1 }

pub fn Row.time(self) -> Text { "{@clock / 60}:{(@clock % 60).zero_pad(2)}" }

const period_seconds = 59 * 60

fn teammate(name: Name) -> Name {
  Name.all.first_where(other => other != name and other.is_home == name.is_home)
    else panic("teams have two players")
}

fn call_at(rows: [Row], i: Int) -> Call? {
  if rows[i].action is some(:foul(call)) { call } else { none }
}

pub fn foul_at(rows: [Row], i: Int) -> Call { call_at(rows, i) else panic("it's a foul's row") }

pub fn foul_rows(rows: [Row]) -> List<Int> {
  var found = List<Int>()
  for i in 0..rows.size {
    if call_at(rows, i) is not none { found.push(i) }
  }

  found
}

// The row of the foul that the free throw in row `i` is for.
pub fn linked_row(rows: [Row], i: Int, pick: u8) -> Int {
  earlier = foul_rows(rows[..i])
  earlier[Int(pick) % earlier.size]
}

pub fn rows_of(steps: [Step]) -> List<Row> {
  heading = [
    "home H ann bea",
    "away A cat dee",
    "team-foul-limit {team_limit}",
    "player-foul-limit {player_limit}",
    "period 1",
  ]
  var rows = heading.map(text => Row { text }), period = 1, clock = period_seconds
  for step in steps {
    match step {
      :tick => clock = max(clock - 30, 0)
      :buzzer => clock = 0
      :next_period => {
        period += 1
        clock = period_seconds
        rows.push(Row { text: "period {period}" })
      }
      :foul(player) => rows.push(Row {
        action: :foul(Call { player, sort: :personal, is_void: false }),
        period,
        clock,
      })
      :act(:free_throw(_, _)) | :cancelled_free_throw(_, _) if foul_rows(rows).is_empty() => {}
      :cancelled_free_throw(shooter, pick) =>
        rows.push(Row { action: :free_throw(shooter, pick), period, clock, is_cancelled: true })
      :act(action) => rows.push(Row { action, period, clock })
    }
  }

  rows
}

// Whether the free throw in row `i` scored.
pub fn is_made(i: Int) -> Bool { i % 2 == 0 }

pub fn text_of(rows: [Row]) -> Text {
  var text = ""
  for i, row in rows {
    if row.is_deleted { continue }
    if row.action is not none { text.add("{row.time()} ") }
    text.add(match row.action {
      none => row.text
      some(:foul(call)) =>
        "foul F{i} {call.player.name} {call.sort.word}{if call.is_void { " void" } else { "" }}"
      some(:free_throw(shooter, pick)) => "free-throw F{linked_row(rows, i, pick)} {shooter.name} {if is_made(i) { "made" } else { "missed" }}"
      some(:play(player)) => "play {player.name}"
      some(:sub(player)) => "sub {player.name} for {teammate(player).name}"
    })

    text.add(if row.is_cancelled { " cancelled\n" } else { "\n" })
  }

  text
}

fn counted_rows(rows: [Row], is_wanted: fn(Name) -> Bool) -> List<Int> {
  foul_rows(rows).filter(
    i => call_at(rows, i) is some(call)
      and not call.is_void
      and call.sort != :bench
      and is_wanted(call.player)
  )
}

pub fn team_foul_rows(rows: [Row], period: Int, is_home: Bool) -> List<Int> {
  counted_rows(rows, player => player.is_home == is_home).filter(i => rows[i].period == period)
}

pub fn shots_due(rows: [Row], i: Int) -> Int {
  call = foul_at(rows, i)
  in_bonus = team_foul_rows(rows[..i], rows[i].period, call.player.is_home).size >= team_limit
  if call.is_void { 0 } else if call.sort == :personal and in_bonus { 2 } else { call.sort.shots }
}

// The free throws for the foul in row `i`: each one's row and shooter.
pub fn free_throws_for(rows: [Row], i: Int) -> List<(Int, Name)> {
  var found = List<(Int, Name)>()
  for j, row in rows {
    some(:free_throw(shooter, pick)) = row.action else continue
    if linked_row(rows, j, pick) == i { found.push((j, shooter)) }
  }

  found
}

// Those that count as shot.
pub fn shots_for(rows: [Row], i: Int) -> List<(Int, Name)> {
  free_throws_for(rows, i).filter(((j, _)) => not rows[j].is_cancelled)
}

// The rows of a team's free throws that scored, including cancelled ones.
pub fn scoring_rows(rows: [Row], is_home: Bool) -> List<Int> {
  var found = List<Int>()
  for j, row in rows {
    some(:free_throw(shooter, _)) = row.action else continue
    if shooter.is_home == is_home and is_made(j) { found.push(j) }
  }

  found
}

pub type WrongFreeThrow =
  | awarded(foul: Int, shot: Int, shooter: Name)
  | missed(foul: Int, is_home: Bool, number: Int)

pub fn wrong_free_throws(rows: [Row]) -> List<WrongFreeThrow> {
  var wrongs = List<WrongFreeThrow>()
  for i in foul_rows(rows) {
    is_home = not foul_at(rows, i).player.is_home
    due = shots_due(rows, i)
    var owed = due
    for (j, shooter) in shots_for(rows, i) {
      if owed > 0 and shooter.is_home == is_home {
        owed -= 1
      } else {
        wrongs.push(:awarded(i, j, shooter))
      }
    }

    for k in 0..owed { wrongs.push(:missed(i, is_home, due - owed + k + 1)) }
  }

  wrongs
}

// The row of the substitution that shows the player on the bench at row `i`.
fn benched_by(rows: [Row], i: Int, player: Name) -> Int? {
  var previous: (Int, Name)? = none
  for j, row in rows {
    some(:sub(enters)) = row.action else continue
    if row.period != rows[i].period or enters.is_home != player.is_home { continue }
    if j > i and enters == player { return j }
    if j > i { break }
    previous = (j, enters)
  }

  if previous is some((j, enters)) and enters != player { j } else { none }
}

// The row of the foul that puts the player out.
pub fn last_foul(rows: [Row], player: Name) -> Int? {
  counted_rows(rows, name => name == player).get(player_limit - 1)
}

// Whether the clock ran between the first and the last of `rows`. A period starts at its first
// event, if that has one or more whole minutes left.
fn clock_ran(rows: [Row]) -> Bool {
  times = Set.of(rows.filter(row => row.action is not none).map(row => (row.period, row.clock)))
  match times.keys() {
    [_] => false
    [(period, 0), (next_period, clock)] =>
      next_period != period + 1 or clock == 0 or clock % 60 != 0
    else => true
  }
}

pub data Contradiction { row: Int, player: Name, is_on_bench: Bool, evidence: Int }

pub fn all_contradictions(rows: [Row]) -> List<Contradiction> {
  var found = List<Contradiction>()
  for i, row in rows {
    action = row.action else continue
    players: List<Name> = match action {
      :foul(call) => if call.is_void or call.sort == :bench { [] } else { [call.player] }
      :free_throw(name, _) | :play(name) => [name]
      :sub(enters) => [enters, teammate(enters)]
    }

    for player in players {
      last = last_foul(rows[..i], player) else continue
      if action == :sub(teammate(player)) and not clock_ran(rows[last..i + 1]) { continue }
      if action is :play(_) and row.period == rows[last].period and row.clock == rows[last].clock {
        continue
      }

      found.push(Contradiction { row: i, player, is_on_bench: false, evidence: last })
    }

    :foul(call) = action else continue
    if call.is_void or call.sort is :technical | :bench { continue }
    evidence = benched_by(rows, i, call.player) else continue
    found.push(Contradiction { row: i, player: call.player, is_on_bench: true, evidence })
  }

  found
}

pub fn added_contradictions(before: [Row], after: [Row]) -> List<Contradiction> {
  known = all_contradictions(before)
  all_contradictions(after)
    .filter(now => not known.any(was => Contradiction { ..was, evidence: now.evidence } == now))
}

fn expect_same(game: Game, rows: [Row]) {
  state = game.bonus()
  for period in 1..=game.periods() {
    for is_home in [true, false] {
      tally = state.tally(period, if is_home { :home } else { :away })
      counted = team_foul_rows(rows, period, is_home)
      expect tally.fouls == counted.size
      expect tally.limit_reached_by.map(position => game.log.fouls()[position].label)
        == counted.get(team_limit - 1).map(i => "F{i}")
    }
  }

  wrongs = wrong_free_throws(rows).map(wrong => match wrong {
    :awarded(foul, shot, _) => "F{foul} awarded on line {shot + 1}"
    :missed(foul, is_home, number) => "F{foul} missed {number} {is_home}"
  })

  expect wrongs == audit.findings(game).map(finding => {
    label = game.log.fouls()[finding.foul].label
    match finding.wrong {
      :awarded(shot) => "{label} awarded on line {shot.at.line}"
      :missed(team, number) => "{label} missed {number} {team == :home}"
    }
  })

  expect all_contradictions(rows) == contradictions.find(game).map(contradiction => Contradiction {
    row: contradiction.at.line - 1,
    player: Name.from_name(contradiction.player.name) else panic("it's one of the four players"),
    is_on_bench: contradiction.reason == :on_bench,
    evidence: contradiction.evidence.line - 1,
  })
}

// The line that the scorer types, and the foul as it should then be.
pub fn amend_call(label: Str, call: Call, how: Amendment) -> (Text, Call) {
  match how {
    :charge(player, none) =>
      ("charge {label} {player.name}", Call { ..call, player, is_void: false })
    :charge(player, some(sort)) =>
      ("charge {label} {player.name} {sort.word}", Call { player, sort, is_void: false })
    :kind(sort) => ("kind {label} {sort.word}", Call { ..call, sort })
    :void => ("void {label}", Call { ..call, is_void: true })
    :restore => ("restore {label}", Call { ..call, is_void: false })
  }
}

// The last period, and the time left at its last event.
pub fn last_reading(rows: [Row]) -> (Int, Int?) {
  period = rows.count(row => row.text.starts_with("period"))
  (period, rows.last_where(row => row.period == period)?.clock)
}

// The row of a late free throw for the foul that `pick` picks.
pub fn late_row(rows: [Row], pick: u8, shooter: Name, when: When) -> Row {
  (period, reading) = last_reading(rows)
  now = reading else period_seconds
  clock = match when {
    :same_time => now
    :later => max(now - 30, 0)
    :too_early => now + 1
  }

  Row { action: :free_throw(shooter, pick), period, clock }
}

// The rows after a remedy to the foul that `pick` picks, or none if there's nothing for it to do.
pub fn remedied(rows: [Row], pick: u8, remedy: Remedy) -> List<Row>? {
  i = linked_row(rows, rows.size, pick)
  wrongs = wrong_free_throws(rows)
  var after = copy rows
  match remedy {
    :cancel => for wrong in wrongs {
      if wrong is :awarded(foul, j, _) and foul == i { after[j].is_cancelled = true }
    }
    :reinstate => for (j, _) in free_throws_for(rows, i) { after[j].is_cancelled = false }
    :shoot(shooter, when) => if wrongs.any(wrong => wrong is :missed(foul, _, _) and foul == i) {
      after.push(late_row(rows, pick, shooter, when))
    }
  }

  if after == rows { none } else { after }
}

// The rows as if the foul in row `i`, which has no free throws, had never been typed.
pub fn deleted(rows: [Row], i: Int) -> List<Row> {
  var after = copy rows
  after[i] = Row { is_deleted: true }
  for j, row in rows {
    some(:free_throw(shooter, pick)) = row.action else continue
    new_pick = foul_rows(after).find(linked_row(rows, j, pick)) else panic("its foul remains")
    after[j].action = :free_throw(shooter, u8(new_pick))
  }

  after
}

// Generated games seldom have a player who fouls out at the buzzer.
test "every way to be replaced after a last foul matches the model" {
  waits: List<List<Step>> = [[], [:tick], [:buzzer], [:next_period], [:act(:play(:cat))]]
  steps = [Step.foul(:ann), each(:tick, :buzzer), :foul(:ann)]
    + each(waits)
    + each(waits)
    + each(waits)
    + each(waits)
    + [:act(:sub(:bea))]
  rows = rows_of(steps)
  expect_same(game_file.parse(text_of(rows)), rows)
}

test "every way to appear soon after a last foul matches the model" {
  waits: List<List<Step>> = [[], [:tick], [:buzzer], [:next_period]]
  appearances: List<Step> = [
    :act(:play(:ann)),
    :act(:free_throw(:ann, 0)),
    :foul(:ann),
    :act(:sub(:ann)),
  ]
  steps = [Step.foul(:ann)]
    + each(waits)
    + [:foul(:ann)]
    + each(waits)
    + each(waits)
    + [each(appearances)]
  rows = rows_of(steps)
  expect_same(game_file.parse(text_of(rows)), rows)
}

test "after each amendment, the game and its file match the model" (
  steps: List<Step>,
  amendments: List<(u8, Amendment)>,
) {
  set_time_limit(120s)
  var rows = rows_of(steps)
  var text = text_of(rows)
  var game = game_file.parse(text)
  expect_same(game, rows)
  if foul_rows(rows).is_empty() { return }

  for (pick, how) in amendments {
    i = linked_row(rows, rows.size, pick)
    (line, call) = amend_call("F{i}", foul_at(rows, i), how)
    var proposed = copy rows
    proposed[i].action = :foul(call)
    is_allowed = added_contradictions(rows, proposed).is_empty()

    some(:change(id, :amendment(parsed))) =
      commands.parse(game, line) else panic("it's an amendment")
    game = amendment.propose(game, id, parsed.applied_to(game.log.foul(id).charge)) catch _ {
      expect not is_allowed and how != :void
      continue
    }

    expect is_allowed
    rows = proposed
    text = rewrite.with_foul(text, game.log.foul(id))
    expect text == text_of(rows)
    expect_same(game, rows)
    expect_same(game_file.parse(text), rows)
  }
}
