// Plays generated games and amendments against a slow model, which is written from the rules in
// README.md and calls none of the program's code.
import ./amendment
import ./audit
import ./commands
import ./conflicts
import ./game { Game }
import ./game_file

// The limits are small and the players few, so that short games reach the bonus and foul-outs.
const team_limit = 1
const player_limit = 2

table Name | is_home: Bool {
  ann      | true
  bea      | true
  cat      | false
  dee      | false
}

table Sort       | word: Str   | shots: Int {
  personal       | "personal"  | 0
  offensive      | "offensive" | 0
  double         | "double"    | 0
  and_one        | "and-one"   | 1
  shooting_two   | "shooting2" | 2
  shooting_three | "shooting3" | 3
  flagrant       | "flagrant"  | 2
  technical      | "technical" | 1
  bench          | "bench"     | 1
}

type Call { player: Name, sort: Sort, is_void: Bool }

// A `u8` picks one of the fouls so far. `sub` brings a player on for her one teammate.
type Action = foul(Call) | free_throw(Name, u8) | play(Name) | sub(Name)
type Step = act(Action) | foul(Name) | tick | buzzer | next_period
type Edit = charge(Name, Sort?) | kind(Sort) | void | restore

// The event at index i is on line i + 1. The heading's lines and the periods' have no action.
type Row { text: Text = "", action: Action? = none, period: Int = 0, clock: Int = 0 }

fn teammate(name: Name) -> Name {
  Name.all.first_where(other => other != name and other.is_home == name.is_home)
    else panic("teams have two players")
}

fn call_at(rows: [Row], i: Int) -> Call? {
  if rows[i].action is some(:foul(call)) { call } else { none }
}

fn foul_rows(rows: [Row]) -> List<Int> {
  var found = List<Int>()
  for i in 0..rows.size {
    if call_at(rows, i) is not none { found.push(i) }
  }

  found
}

// The row of the foul that the free throw in row `i` is for.
fn linked_row(rows: [Row], i: Int, pick: u8) -> Int {
  earlier = foul_rows(rows[..i])
  earlier[Int(pick) % earlier.size]
}

fn rows_of(steps: [Step]) -> List<Row> {
  heading = [
    "home H ann bea",
    "away A cat dee",
    "team-foul-limit {team_limit}",
    "player-foul-limit {player_limit}",
    "period 1",
  ]
  var rows = heading.map(text => Row { text }), period = 1, clock = 59
  for step in steps {
    match step {
      :tick => clock = max(clock - 1, 0)
      :buzzer => clock = 0
      :next_period => {
        period += 1
        clock = 59
        rows.push(Row { text: "period {period}" })
      }
      :foul(player) => rows.push(Row {
        action: :foul(Call { player, sort: :personal, is_void: false }),
        period,
        clock,
      })
      :act(:free_throw(_, _)) if foul_rows(rows).is_empty() => {}
      :act(action) => rows.push(Row { action, period, clock })
    }
  }

  rows
}

fn text_of(rows: [Row]) -> Text {
  var text = ""
  for i, row in rows {
    if row.action is not none { text.add("{row.clock}:00 ") }
    text.add(match row.action {
      none => row.text
      some(:foul(call)) =>
        "foul F{i} {call.player.name} {call.sort.word}{if call.is_void { " void" } else { "" }}"
      some(:free_throw(shooter, pick)) =>
        "free-throw F{linked_row(rows, i, pick)} {shooter.name} made"
      some(:play(player)) => "play {player.name}"
      some(:sub(player)) => "sub {player.name} for {teammate(player).name}"
    })

    text.add("\n")
  }

  text
}

fn counted_rows(rows: [Row], is_wanted: fn(Name) -> Bool) -> List<Int> {
  foul_rows(rows).filter(
    i => call_at(rows, i) is some(call)
      and not call.is_void
      and call.sort != :bench
      and is_wanted(call.player)
  )
}

fn team_foul_rows(rows: [Row], period: Int, is_home: Bool) -> List<Int> {
  counted_rows(rows, player => player.is_home == is_home).filter(i => rows[i].period == period)
}

fn wrong_free_throws(rows: [Row]) -> List<Text> {
  var wrong = List<Text>()
  for i in foul_rows(rows) {
    call = call_at(rows, i) else panic("it's a foul's row")
    in_bonus = team_foul_rows(rows[..i], rows[i].period, call.player.is_home).size >= team_limit
    var owed = if call.is_void {
      0
    } else if call.sort == :personal and in_bonus {
      2
    } else {
      call.sort.shots
    }

    for j, row in rows {
      some(:free_throw(shooter, pick)) = row.action else continue
      if linked_row(rows, j, pick) != i { continue }
      if owed > 0 and shooter.is_home != call.player.is_home {
        owed -= 1
      } else {
        wrong.push("F{i} awarded on line {j + 1}")
      }
    }

    for _ in 0..owed {
      wrong.push("F{i} missed by {if call.player.is_home { "away" } else { "home" }}")
    }
  }

  wrong
}

// Whether each of the period's substitutions among `rows` that name the player brought her on.
fn moves(rows: [Row], period: Int, player: Name) -> List<Bool> {
  rows.filter_map(row => {
    some(:sub(enters)) = row.action else return none
    if row.period == period and enters.is_home == player.is_home { enters == player } else { none }
  })
}

// Whether the clock ran between the first and the last of `rows`. A period starts at its first
// event, unless that has no time left.
fn clock_ran(rows: [Row]) -> Bool {
  times = Set.of(rows.filter(row => row.action is not none).map(row => (row.period, row.clock)))
  match times.keys() {
    [_] => false
    [(period, 0), (next_period, clock)] => next_period != period + 1 or clock == 0
    else => true
  }
}

fn contradictions(rows: [Row]) -> Set<Text> {
  var found = Set<Text>()
  for i, row in rows {
    for player in Name.all {
      if counted_rows(rows[..i], name => name == player).get(player_limit - 1) is some(last) {
        appears = match row.action {
          none => false
          some(:foul(call)) => call.player == player and not call.is_void and call.sort != :bench
          some(:free_throw(name, _)) | some(:play(name)) => name == player
          some(:sub(enters)) =>
            enters == player or (enters == teammate(player) and clock_ran(rows[last..i + 1]))
        }

        if appears { _ = found.add("{i + 1} {player.name} fouled_out") }
      }
    }

    call = call_at(rows, i) else continue
    if call.is_void or call.sort is :technical | :bench { continue }
    if moves(rows[..i], row.period, call.player).last() == false
        or moves(rows[i..], row.period, call.player).first() == true {
      _ = found.add("{i + 1} {call.player.name} on_bench")
    }
  }

  found
}

fn expect_same(game: Game, rows: [Row]) {
  state = game.bonus()
  for period in 1..=game.periods {
    for is_home in [true, false] {
      tally = state.tally(period, if is_home { :home } else { :away })
      counted = team_foul_rows(rows, period, is_home)
      expect tally.fouls == counted.size
      expect tally.limit_reached_by.map(position => game.log.fouls()[position].label)
        == counted.get(team_limit - 1).map(i => "F{i}")
    }
  }

  expect wrong_free_throws(rows) == audit.findings(game).map(finding => {
    label = game.log.fouls()[finding.foul].label
    match finding.mistake {
      :awarded(shot) => "{label} awarded on line {shot.at.line}"
      :missed(team, _) => "{label} missed by {team.name}"
    }
  })

  expect contradictions(rows) == Set.of(
    conflicts.find(game)
      .map(conflict => "{conflict.at.line} {conflict.player.name} {conflict.reason.name}")
  )
}

// The line that the scorer types, and the foul as it should then be.
fn amend_call(label: Str, call: Call, change: Edit) -> (Text, Call) {
  match change {
    :charge(player, none) =>
      ("charge {label} {player.name}", Call { ..call, player, is_void: false })
    :charge(player, some(sort)) =>
      ("charge {label} {player.name} {sort.word}", Call { player, sort, is_void: false })
    :kind(sort) => ("kind {label} {sort.word}", Call { ..call, sort })
    :void => ("void {label}", Call { ..call, is_void: true })
    :restore => ("restore {label}", Call { ..call, is_void: false })
  }
}

// Generated games seldom have a player who fouls out at the buzzer.
test "every way to be replaced after a last foul matches the model" {
  waits: List<List<Step>> = [[], [:tick], [:buzzer], [:next_period], [:act(:play(:cat))]]
  steps = [Step.foul(:ann), each(:tick, :buzzer), :foul(:ann)]
    + each(waits)
    + each(waits)
    + each(waits)
    + each(waits)
    + [:act(:sub(:bea))]
  rows = rows_of(steps)
  expect_same(game_file.parse(text_of(rows)), rows)
}

test "after each amendment, the game and its file match the model" (
  steps: List<Step>,
  edits: List<(u8, Edit)>,
) {
  set_time_limit(120s)
  var rows = rows_of(steps)
  var text = text_of(rows)
  var game = game_file.parse(text)
  expect_same(game, rows)
  if foul_rows(rows).is_empty() { return }

  for (pick, change) in edits {
    i = linked_row(rows, rows.size, pick)
    (line, call) = amend_call("F{i}", call_at(rows, i) else panic("it's a foul's row"), change)
    var proposed = copy rows
    proposed[i].action = :foul(call)
    is_allowed = contradictions(rows).has_all(contradictions(proposed))

    some(:amend(id, parsed)) = commands.parse(game, line) else panic("it's an amendment")
    game = amendment.propose(game, id, parsed.applied_to(game.log.foul(id).charge)) catch _ {
      expect not is_allowed and change != :void
      continue
    }

    expect is_allowed
    rows = proposed
    text = game_file.with_foul(text, game.log.foul(id))
    expect text == text_of(rows)
    expect_same(game, rows)
    expect_same(game_file.parse(text), rows)
  }
}
