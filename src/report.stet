// Puts a game's state into words. Each report is whole lines.
import unicode
import ./audit { Finding }
import ./bonus { Bonus }
import ./conflicts { Conflict }
import ./events { Player, Side, Stamp }
import ./game { Game }

// The bonus, the wrong free throws, and any contradictions.
pub fn status(game: Game) -> Text {
  var text = bonus_table(game) + wrong_free_throws(game)
  for conflict in conflicts.find(game) {
    text.add("Contradiction: {contradiction(game, conflict)}\n")
  }

  text
}

fn bonus_table(game: Game) -> Text {
  state = game.bonus()
  var rows: List<List<Text>> = [bonus_heading]
  for period in 1..=game.periods {
    for side in Side.all { rows.push(bonus_row(game, state, period, side)) }
  }

  unicode.format_table(rows, [])
}

const bonus_heading: List<Text> = ["Period", "Team", "Fouls", "In the bonus"]

// A team is put in the bonus by its opponent's fouls.
fn bonus_row(game: Game, state: Bonus, period: Size, side: Side) -> List<Text> {
  in_bonus = match state.tally(period, side.opponent()).limit_reached_by {
    some(position) => {
      foul = game.log.fouls()[position]
      "after {foul.label} at {clock(foul.at)}"
    }
    none => "no"
  }

  ["{period}", game.setup.team(side), "{state.tally(period, side).fouls}", in_bonus]
}

fn wrong_free_throws(game: Game) -> Text {
  found = audit.findings(game.log, game.bonus())
  if found.is_empty() { return "No free throw was wrongly awarded or missed.\n" }

  awarded = found.count(finding => finding.mistake is :awarded(_))
  "Free throws: {awarded} wrongly awarded, {found.size - awarded} wrongly missed\n"
    + indent(unicode.format_table(found.map(finding => finding_row(game, finding)), []))
}

fn finding_row(game: Game, finding: Finding) -> List<Text> {
  foul = game.log.fouls()[finding.foul]
  match finding.mistake {
    :awarded(shot) => {
      outcome = if shot.is_made { "scored" } else { "didn't score" }
      [foul.label, moment(shot.at), "wrongly awarded", "{who(game, shot.shooter)}, {outcome}"]
    }
    :missed(team, number) => [
      foul.label,
      moment(foul.at),
      "wrongly missed",
      "{game.setup.team(team)}, shot {number}",
    ]
  }
}

fn contradiction(game: Game, conflict: Conflict) -> Text {
  player = who(game, conflict.player)
  match conflict.reason {
    :fouled_out =>
      "{player} fouls out at {place(conflict.evidence)}, yet appears at {place(conflict.at)}"
    :on_bench => {
      move = if conflict.evidence.line > conflict.at.line { "only comes on" } else { "went off" }
      "{player} fouls at {place(conflict.at)}, yet {move} at {place(conflict.evidence)}"
    }
  }
}

fn who(game: Game, player: Player) -> Text { "{player.name} ({game.setup.team(player.side)})" }

fn place(at: Stamp) -> Text { "{moment(at)} (line {at.line})" }

fn moment(at: Stamp) -> Text { "P{at.period} {clock(at)}" }

fn clock(at: Stamp) -> Text {
  whole = "{at.clock / 600}:{(at.clock / 10 % 60).zero_pad(2)}"
  if at.clock % 10 == 0 { whole } else { "{whole}.{at.clock % 10}" }
}

fn indent(text: Str) -> Text { text.lines().map(line => "  {line}\n").join("") }
