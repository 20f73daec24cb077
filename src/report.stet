// Puts a game's state into words. Each report is whole lines.
import unicode
import ./audit { Finding }
import ./bonus { Bonus }
import ./change { Change }
import ./contradictions { Contradiction }
import ./events { Charge, Foul, FreeThrow, Player, Side, Stamp, time_text }
import ./game { Game }
import ./points

// The bonus, the wrong free throws, and any contradictions.
pub fn status(game: Game) -> Text {
  proved require game.is_well_formed()

  var text = bonus_table(game) + wrong_free_throws(game)
  for contradiction in contradictions.find(game) {
    text.add("Contradiction: {contradiction_text(game, contradiction)}\n")
  }

  text
}

// The fouls of one period, or of the whole game.
pub fn fouls(game: Game, period: Size?) -> Text {
  state = game.bonus()
  outs = contradictions.foul_outs(game.log.fouls(), game.setup.player_foul_limit)
  var rows: List<List<Text>> = [["Foul", "Time", "Player", "Kind", "Team foul", "Due", "Shot"]]
  for position, foul in game.log.fouls() {
    if period is some(only) and foul.at.period != only { continue }

    ruling = state.rulings[position]
    var row: List<Text> = [
      foul.label,
      moment(foul.at),
      who(game, foul.charge.player),
      kind_of(foul.charge),
      if foul.charge.counts() { "{ruling.earlier + 1}" } else { "-" },
      "{ruling.shots}",
      "{game.log.uncancelled_for(position).size}",
    ]
    if outs.get(foul.charge.player) == foul.at { row.push("fouls out") }
    rows.push(row)
  }

  if rows.size == 1 { "No fouls.\n" } else { unicode.format_table(rows, []) }
}

pub fn points_table(game: Game) -> Text {
  found = audit.findings(game)
  var rows: List<List<Text>> = [["Team", "Points to cancel", "Points cancelled", "Shots owed"]]
  for side in Side.all {
    account = points.account(game, found, side)
    rows.push([
      game.setup.team(side),
      "{account.to_cancel}",
      "{account.cancelled}",
      "{account.shots_owed}",
    ])
  }

  unicode.format_table(rows, [])
}

// What a change to the foul at `position` does. `after` is the game that the change proposes.
pub fn preview(before: Game, after: Game, position: Size, change: Change) -> Text {
  was = before.log.fouls()[position]
  now = after.log.fouls()[position]
  action = match change {
    :amendment(_) => "{charged(before, was.charge)} -> {charged(after, now.charge)}"
    :remedy(:cancel) => "cancel {free_throws_affected(before, after, position)}"
    :remedy(:reinstate) => "reinstate {free_throws_affected(before, after, position)}"
    :remedy(:shoot(_)) => {
      late = after.log.all_free_throws().last() else panic("the late free throw was added")
      "shoot at {moment(late.at)}, {shooter_and_outcome(after, late)}"
    }
    :deletion => "delete {charged(before, was.charge)}"
  }

  effects = match change {
    :amendment(_) | :deletion => consequences(before, after, was, now)
    :remedy(_) => free_throw_changes(before, after) + score_change(before, after)
  }

  "{was.label} at {moment(was.at)}: {action}\n{effects}"
}

fn free_throws_affected(before: Game, after: Game, position: Size) -> Text {
  gained = after.log.uncancelled_for(position).size - before.log.uncancelled_for(position).size
  gained.abs().with_noun("free throw", "free throws")
}

fn consequences(before: Game, after: Game, was: Foul, now: Foul) -> Text {
  bonus_changes(before, after, now.at.period)
    + free_throw_changes(before, after)
    + foul_out_changes(before, after, was.charge.player, now.charge.player)
}

fn bonus_changes(before: Game, after: Game, period: Size) -> Text {
  var rows: List<List<Text>> = [bonus_heading]
  (old_state, new_state) = (before.bonus(), after.bonus())
  for side in Side.all {
    was = bonus_row(before, old_state, period, side)
    var row = bonus_row(after, new_state, period, side)
    for column in 0..row.size {
      if row[column] != was[column] { row[column] = "{was[column]} -> {row[column]}" }
    }

    rows.push(row)
  }

  unicode.format_table(rows, [])
}

// Lists every free throw that would be wrong, and those that would no longer be.
fn free_throw_changes(before: Game, after: Game) -> Text {
  was = audit.findings(before)
  now = audit.findings(after)
  was_wrong = Set.of(was)
  is_wrong = Set.of(now)
  rows = now.map(
    finding => finding_row(after, finding)
      + [if was_wrong.has(finding) { "(as before)" } else { "(new)" }]
  )
  no_longer_wrong =
    was.filter(finding => not is_wrong.has(finding)).map(finding => finding_row(before, finding))

  text = free_throw_summary(now) + indent(unicode.format_table(rows, []))
  if no_longer_wrong.is_empty() { return text }
  text + "No longer wrong:\n" + indent(unicode.format_table(no_longer_wrong, []))
}

fn score_change(before: Game, after: Game) -> Text {
  changes = Side.all.map(side => {
    change = points.score(after, side) - points.score(before, side)
    "{after.setup.team(side)} {if change > 0 { "+" } else { "" }}{change}"
  })

  "Score change: {changes.join(", ")}\n"
}

fn foul_out_changes(before: Game, after: Game, old_player: Player, new_player: Player) -> Text {
  was = contradictions.foul_outs(before.log.fouls(), before.setup.player_foul_limit)
  now = contradictions.foul_outs(after.log.fouls(), after.setup.player_foul_limit)
  var text = ""
  for player in Set.of([old_player, new_player]) {
    if now.get(player) == was.get(player) { continue }
    text.add(match now.get(player) {
      some(at) => "{who(after, player)} now fouls out at {moment(at)}.\n"
      none => "{who(after, player)} no longer fouls out.\n"
    })
  }

  text
}

fn bonus_table(game: Game) -> Text {
  state = game.bonus()
  var rows: List<List<Text>> = [bonus_heading]
  for period in 1..=game.periods() {
    for side in Side.all { rows.push(bonus_row(game, state, period, side)) }
  }

  unicode.format_table(rows, [])
}

const bonus_heading: List<Text> = ["Period", "Team", "Fouls", "In the bonus"]

// A team is put in the bonus by its opponent's fouls.
fn bonus_row(game: Game, state: Bonus, period: Size, side: Side) -> List<Text> {
  in_bonus = match state.tally(period, side.opponent()).limit_reached_by {
    some(position) => {
      foul = game.log.fouls()[position]
      "after {foul.label} at {time_text(foul.at.clock)}"
    }
    none => "no"
  }

  ["{period}", game.setup.team(side), "{state.tally(period, side).fouls}", in_bonus]
}

fn wrong_free_throws(game: Game) -> Text {
  found = audit.findings(game)
  rows = found.map(finding => finding_row(game, finding))
  free_throw_summary(found) + indent(unicode.format_table(rows, []))
}

fn free_throw_summary(found: [Finding]) -> Text {
  if found.is_empty() { return "No free throw was wrongly awarded or missed.\n" }

  awarded = found.count(finding => finding.wrong is :awarded(_))
  "Free throws: {awarded} wrongly awarded, {found.size - awarded} wrongly missed\n"
}

fn finding_row(game: Game, finding: Finding) -> List<Text> {
  foul = game.log.fouls()[finding.foul]
  match finding.wrong {
    :awarded(shot) => [
      foul.label,
      moment(shot.at),
      "wrongly awarded",
      shooter_and_outcome(game, shot),
    ]
    :missed(team, number) => [
      foul.label,
      moment(foul.at),
      "wrongly missed",
      "{game.setup.team(team)}, shot {number}",
    ]
  }
}

fn shooter_and_outcome(game: Game, shot: FreeThrow) -> Text {
  "{who(game, shot.shooter)}, {if shot.is_made { "scored" } else { "didn't score" }}"
}

pub fn contradiction_text(game: Game, contradiction: Contradiction) -> Text {
  player = who(game, contradiction.player)
  match contradiction.reason {
    :fouled_out => "{player} fouls out at {place(contradiction.evidence)}, yet appears at {place(contradiction.at)}"
    :on_bench => {
      move = if contradiction.evidence.line > contradiction.at.line {
        "only comes on"
      } else {
        "went off"
      }

      "{player} fouls at {place(contradiction.at)}, yet {move} at {place(contradiction.evidence)}"
    }
  }
}

fn charged(game: Game, charge: Charge) -> Text { "{who(game, charge.player)}, {kind_of(charge)}" }

fn kind_of(charge: Charge) -> Text {
  if charge.is_void { "{charge.kind.word}, void" } else { charge.kind.word }
}

fn who(game: Game, player: Player) -> Text { "{player.name} ({game.setup.team(player.side)})" }

fn place(at: Stamp) -> Text { "{moment(at)} (line {at.line})" }

fn moment(at: Stamp) -> Text { "P{at.period} {time_text(at.clock)}" }

fn indent(text: Str) -> Text { text.lines().map(line => "  {line}\n").join("") }
