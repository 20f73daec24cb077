// What the console should print for a generated session, worked out from the model alone. Columns
// are separated by one space, since report.tests covers the layout.
import ./model { Amendment, Call, Contradiction, Name, Remedy, Row, Step, WrongFreeThrow }

// A scorer who forgets to answer goes on to another command.
pub type Answer = yes | no | forgotten

pub type Request = amend(Amendment) | remedy(Remedy) | delete

// Each request picks one of the game's fouls.
pub data Script { steps: List<Step>, requests: List<(u8, Request, Answer)> }

pub data Session {
  first_file: Text,
  input: Text = "",
  output: List<Text>,
  last_file: Text,
  exit_code: Int = 0,
}

type Reply = says(Text) | fails_with(List<Text>) | asks(preview: List<Text>, proposed: List<Row>)

// The scorer enters each request, answers if asked, and then looks at each report.
pub fn expected(script: Script) -> Session {
  var rows = model.rows_of(script.steps)
  text = model.text_of(rows)
  var session = Session { first_file: text, output: status(rows), last_file: text }
  for (pick, request, answer) in script.requests {
    if model.foul_rows(rows).is_empty() { break }

    (line, reply) = match request {
      :amend(amendment) => amend(rows, pick, amendment)
      :remedy(remedy) => (remedy_line(rows, pick, remedy), remedy_reply(rows, pick, remedy))
      :delete => delete(rows, pick)
    }

    session.input.add("{line}\n")
    match reply {
      :says(message) => session.output.push(message)
      :fails_with(lines) => {
        session.output.append(lines)
        session.exit_code = 1
      }
      :asks(lines, proposed) => {
        session.output.append(lines + ["Commit this amendment? [y/N]"])
        session.input.add("{if answer == :forgotten { line } else { answer.name }}\n")
        session.output.push(match answer {
          :yes => "Committed."
          :no => "Not committed."
          :forgotten => "Not committed, because \"{line}\" isn't y or n. That line wasn't run."
        })

        if answer == :yes { rows = proposed }
        if answer == :forgotten { session.exit_code = 1 }
      }
    }
  }

  session.input.add("status\nfouls\npoints\n")
  session.output.append(status(rows) + fouls(rows) + points(rows))
  session.last_file = model.text_of(rows)
  session
}

fn amend(rows: [Row], pick: u8, amendment: Amendment) -> (Text, Reply) {
  i = model.linked_row(rows, rows.size, pick)
  (line, call) = model.amend_call("F{i}", model.foul_at(rows, i), amendment)
  var proposed = copy rows
  proposed[i].action = :foul(call)
  if proposed == rows { return (line, :says("F{i} is already recorded that way.")) }

  (line, refusal(rows, proposed) else :asks(preview(rows, proposed, i), proposed))
}

// The preview is worked out from the game without the foul, and so has to be what then happens. The
// console never refuses a deletion for a contradiction, so it differs from this if one can add any.
fn delete(rows: [Row], pick: u8) -> (Text, Reply) {
  i = model.linked_row(rows, rows.size, pick)
  line = "delete F{i}"
  shots = model.free_throws_for(rows, i).size
  if shots > 0 {
    count = "{shots} recorded free throw{if shots > 1 { "s" } else { "" }}"
    return (line, :fails_with(["F{i} can't be deleted, because it has {count}."]))
  }

  call = model.foul_at(rows, i)
  after = model.deleted(rows, i)
  lines = ["F{i} at {moment(rows[i])}: delete {who(call.player)}, {sort(call)}"]
    + consequences(rows, after, rows[i].period, [call.player])
  (line, refusal(rows, after) else :asks(lines, after))
}

fn refusal(before: [Row], after: [Row]) -> Reply? {
  added = model.added_contradictions(before, after).map(found => contradiction(after, found))
  if added.is_empty() { return none }

  heading: List<Text> = ["Refused. The amendment would contradict other events:"]
  :fails_with(heading + added)
}

fn remedy_line(rows: [Row], pick: u8, remedy: Remedy) -> Text {
  i = model.linked_row(rows, rows.size, pick)
  match remedy {
    :cancel => "cancel F{i}"
    :reinstate => "reinstate F{i}"
    :shoot(shooter, when) => {
      word = if model.is_made(rows.size) { "made" } else { "missed" }
      "shoot F{i} {shooter.name} {word} {model.late_row(rows, pick, shooter, when).time()}"
    }
  }
}

fn remedy_reply(rows: [Row], pick: u8, remedy: Remedy) -> Reply {
  i = model.linked_row(rows, rows.size, pick)
  needed = match remedy {
    :cancel => "wrongly awarded"
    :reinstate => "cancelled"
    :shoot(_, _) => "wrongly missed"
  }

  after =
    model.remedied(rows, pick, remedy) else return :fails_with(["F{i} has no {needed} free throw."])
  var count = 0
  for j, row in rows {
    if after[j] != row { count += 1 }
  }

  var action = "{if remedy == :cancel { "cancel" } else { "reinstate" }} {count} free throw"
  if count > 1 { action.add("s") }
  if remedy is :shoot(shooter, _) {
    if shooter.is_home == model.foul_at(rows, i).player.is_home {
      return :fails_with(["The free throw is due to {team(not shooter.is_home)}."])
    }

    late = after[rows.size]
    if model.last_reading(rows) is (period, some(clock)) and late.clock > clock {
      return :fails_with(["The clock is already at {moment(Row { period, clock })}."])
    }

    action = "shoot at {moment(late)}, {who(shooter)}, {outcome(rows.size)}"
  }

  lines = ["F{i} at {moment(rows[i])}: {action}"]
    + wrong_changes(rows, after)
    + ["Score change: H {score_change(rows, after, true)}, A {score_change(rows, after, false)}"]
  refusal(rows, after) else :asks(lines, after)
}

fn score_change(before: [Row], after: [Row], is_home: Bool) -> Text {
  change = model.scoring_rows(after, is_home).count(j => not after[j].is_cancelled)
    - model.scoring_rows(before, is_home).count(j => not before[j].is_cancelled)
  if change > 0 { "+{change}" } else { "{change}" }
}

const bonus_heading = "Period Team Fouls In the bonus"

fn status(rows: [Row]) -> List<Text> {
  var lines: List<Text> = [bonus_heading]
  for period in 1..=rows.count(row => row.text.starts_with("period")) {
    for is_home in [true, false] {
      count = model.team_foul_rows(rows, period, is_home).size
      lines.push("{period} {team(is_home)} {count} {in_bonus(rows, period, is_home)}")
    }
  }

  wrongs = model.wrong_free_throws(rows)
  lines
    + [summary(wrongs)]
    + wrongs.map(wrong => wrong_row(rows, wrong))
    + model.all_contradictions(rows).map(found => "Contradiction: {contradiction(rows, found)}")
}

fn fouls(rows: [Row]) -> List<Text> {
  if model.foul_rows(rows).is_empty() { return ["No fouls."] }

  var lines: List<Text> = ["Foul Time Player Kind Team foul Due Shot"]
  for i in model.foul_rows(rows) {
    call = model.foul_at(rows, i)
    place = model.team_foul_rows(rows, rows[i].period, call.player.is_home).find(i)
    number = place.map(earlier => "{earlier + 1}") else "-"
    shots = "{model.shots_due(rows, i)} {model.shots_for(rows, i).size}"
    out = if model.last_foul(rows, call.player) == i { " fouls out" } else { "" }
    lines.push("F{i} {moment(rows[i])} {who(call.player)} {sort(call)} {number} {shots}{out}")
  }

  lines
}

fn points(rows: [Row]) -> List<Text> {
  wrongs = model.wrong_free_throws(rows)
  var lines: List<Text> = ["Team Points to cancel Points cancelled Shots owed"]
  for is_home in [true, false] {
    scored = model.scoring_rows(rows, is_home)
    to_cancel = wrongs.count(wrong => wrong is :awarded(_, shot, _) and scored.has(shot))
    owed = wrongs.count(wrong => wrong is :missed(_, is_to_home, _) and is_to_home == is_home)
    lines.push("{team(is_home)} {to_cancel} {scored.count(j => rows[j].is_cancelled)} {owed}")
  }

  lines
}

fn preview(before: [Row], after: [Row], i: Int) -> List<Text> {
  (was, now) = (model.foul_at(before, i), model.foul_at(after, i))
  ["F{i} at {moment(after[i])}: {who(was.player)}, {sort(was)} -> {who(now.player)}, {sort(now)}"]
    + consequences(before, after, after[i].period, [was.player, now.player])
}

fn consequences(before: [Row], after: [Row], period: Int, players: [Name]) -> List<Text> {
  var lines: List<Text> = [bonus_heading]
  for is_home in [true, false] {
    count = changed(
      "{model.team_foul_rows(before, period, is_home).size}",
      "{model.team_foul_rows(after, period, is_home).size}",
    )
    bonus = changed(in_bonus(before, period, is_home), in_bonus(after, period, is_home))
    lines.push("{period} {team(is_home)} {count} {bonus}")
  }

  lines.append(wrong_changes(before, after))
  for player in Set.of(players) {
    last = model.last_foul(after, player)
    if last == model.last_foul(before, player) { continue }
    lines.push(match last {
      some(row) => "{who(player)} now fouls out at {moment(after[row])}."
      none => "{who(player)} no longer fouls out."
    })
  }

  lines
}

fn wrong_changes(before: [Row], after: [Row]) -> List<Text> {
  (was_wrong, is_wrong) = (model.wrong_free_throws(before), model.wrong_free_throws(after))
  var lines: List<Text> = [summary(is_wrong)]
  for wrong in is_wrong {
    age = if was_wrong.has(wrong) { "as before" } else { "new" }
    lines.push("{wrong_row(after, wrong)} ({age})")
  }

  no_longer_wrong = was_wrong.filter(wrong => not is_wrong.has(wrong))
  if not no_longer_wrong.is_empty() { lines.push("No longer wrong:") }
  lines.append(no_longer_wrong.map(wrong => wrong_row(before, wrong)))

  lines
}

fn changed(was: Str, now: Str) -> Text {
  if was == now { now } else { "{was} -> {now}" }
}

fn in_bonus(rows: [Row], period: Int, is_home: Bool) -> Text {
  i = model.team_foul_rows(rows, period, not is_home).get(model.team_limit - 1) else return "no"
  "after F{i} at {rows[i].time()}"
}

fn summary(wrongs: [WrongFreeThrow]) -> Text {
  if wrongs.is_empty() { return "No free throw was wrongly awarded or missed." }

  awarded = wrongs.count(wrong => wrong is :awarded(_, _, _))
  missed = wrongs.count(wrong => wrong is :missed(_, _, _))
  "Free throws: {awarded} wrongly awarded, {missed} wrongly missed"
}

fn wrong_row(rows: [Row], wrong: WrongFreeThrow) -> Text {
  match wrong {
    :awarded(foul, shot, shooter) =>
      "F{foul} {moment(rows[shot])} wrongly awarded {who(shooter)}, {outcome(shot)}"
    :missed(foul, is_home, number) =>
      "F{foul} {moment(rows[foul])} wrongly missed {team(is_home)}, shot {number}"
  }
}

fn outcome(shot: Int) -> Str {
  if model.is_made(shot) { "scored" } else { "didn't score" }
}

fn contradiction(rows: [Row], found: Contradiction) -> Text {
  at = "{moment(rows[found.row])} (line {model.line_of(rows, found.row)})"
  evidence = "{moment(rows[found.evidence])} (line {model.line_of(rows, found.evidence)})"
  if not found.is_on_bench {
    return "{who(found.player)} fouls out at {evidence}, yet appears at {at}"
  }

  comes_on = rows[found.evidence].action == :sub(found.player)
  "{who(found.player)} fouls at {at}, yet {if comes_on { "only comes on" } else { "went off" }} at {evidence}"
}

fn sort(call: Call) -> Text {
  call.sort.word + if call.is_void { ", void" } else { "" }
}

fn who(player: Name) -> Text { "{player.name} ({team(player.is_home)})" }

fn team(is_home: Bool) -> Str {
  if is_home { "H" } else { "A" }
}

fn moment(row: Row) -> Text { "P{row.period} {row.time()}" }
