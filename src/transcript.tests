// What the console should print for a generated session, worked out from the model alone. Columns
// are separated by one space, since report.tests covers the layout.
import ./model { Call, Contradiction, Edit, Name, Row, Step, Wrong }

pub type Answer = yes | no

// Each amendment picks one of the game's fouls.
pub data Script { steps: List<Step>, amendments: List<(u8, Edit, Answer)> }

pub data Session {
  first_file: Text,
  input: Text = "",
  output: List<Text>,
  last_file: Text,
  exit_code: Int = 0,
}

// The scorer enters each amendment, answers if asked, and then looks at each report.
pub fn expected(script: Script) -> Session {
  var rows = model.rows_of(script.steps)
  text = model.text_of(rows)
  var session = Session { first_file: text, output: status(rows), last_file: text }
  for (pick, change, answer) in script.amendments {
    if model.foul_rows(rows).is_empty() { break }

    i = model.linked_row(rows, rows.size, pick)
    (line, call) = model.amend_call("F{i}", model.foul_at(rows, i), change)
    session.input.add("{line}\n")
    var proposed = copy rows
    proposed[i].action = :foul(call)
    added = model.added_contradictions(rows, proposed)
    if proposed == rows {
      session.output.push("F{i} is already recorded that way.")
    } else if not added.is_empty() {
      session.output.push("Refused. The amendment would contradict other events:")
      session.output.append(added.map(found => contradiction(rows, found)))
      session.exit_code = 1
    } else {
      session.output.append(preview(rows, proposed, i) + ["Commit this amendment? [y/N]"])
      session.input.add("{answer.name}\n")
      session.output.push(if answer == :yes { "Committed." } else { "Not committed." })
      if answer == :yes { rows = proposed }
    }
  }

  session.input.add("status\nfouls\npoints\n")
  session.output.append(status(rows) + fouls(rows) + points(rows))
  session.last_file = model.text_of(rows)
  session
}

const bonus_heading = "Period Team Fouls In the bonus"

fn status(rows: [Row]) -> List<Text> {
  var lines: List<Text> = [bonus_heading]
  for period in 1..=rows.count(row => row.text.starts_with("period")) {
    for is_home in [true, false] {
      count = model.team_foul_rows(rows, period, is_home).size
      lines.push("{period} {team(is_home)} {count} {in_bonus(rows, period, is_home)}")
    }
  }

  wrong = model.wrong_free_throws(rows)
  lines
    + [summary(wrong)]
    + wrong.map(mistake => wrong_row(rows, mistake))
    + model.contradictions(rows).map(found => "Contradiction: {contradiction(rows, found)}")
}

fn fouls(rows: [Row]) -> List<Text> {
  if model.foul_rows(rows).is_empty() { return ["No fouls."] }

  var lines: List<Text> = ["Foul Time Player Kind Team foul Due Shot"]
  for i in model.foul_rows(rows) {
    call = model.foul_at(rows, i)
    place = model.team_foul_rows(rows, rows[i].period, call.player.is_home).find(i)
    number = place.map(earlier => "{earlier + 1}") else "-"
    shots = "{model.shots_due(rows, i)} {model.shots_for(rows, i).size}"
    out = if model.last_foul(rows, call.player) == i { " fouls out" } else { "" }
    lines.push("F{i} {moment(rows[i])} {who(call.player)} {sort(call)} {number} {shots}{out}")
  }

  lines
}

fn points(rows: [Row]) -> List<Text> {
  wrong = model.wrong_free_throws(rows)
  var lines: List<Text> = ["Team Points to cancel Points cancelled Shots owed"]
  for is_home in [true, false] {
    scored = model.scoring_rows(rows, is_home)
    to_cancel = wrong.count(mistake => mistake is :awarded(_, shot, _) and scored.has(shot))
    owed = wrong.count(mistake => mistake is :missed(_, is_to_home, _) and is_to_home == is_home)
    lines.push("{team(is_home)} {to_cancel} {scored.count(j => rows[j].is_cancelled)} {owed}")
  }

  lines
}

fn preview(before: [Row], after: [Row], i: Int) -> List<Text> {
  (was, now) = (model.foul_at(before, i), model.foul_at(after, i))
  var lines: List<Text> = [
    "F{i} at {moment(after[i])}: {who(was.player)}, {sort(was)} -> {who(now.player)}, {sort(now)}",
    bonus_heading,
  ]
  period = after[i].period
  for is_home in [true, false] {
    count = changed(
      "{model.team_foul_rows(before, period, is_home).size}",
      "{model.team_foul_rows(after, period, is_home).size}",
    )
    bonus = changed(in_bonus(before, period, is_home), in_bonus(after, period, is_home))
    lines.push("{period} {team(is_home)} {count} {bonus}")
  }

  (was_wrong, is_wrong) = (model.wrong_free_throws(before), model.wrong_free_throws(after))
  lines.push(summary(is_wrong))
  for mistake in is_wrong {
    age = if was_wrong.has(mistake) { "as before" } else { "new" }
    lines.push("{wrong_row(after, mistake)} ({age})")
  }

  put_right = was_wrong.filter(mistake => not is_wrong.has(mistake))
  if not put_right.is_empty() { lines.push("No longer wrong:") }
  lines.append(put_right.map(mistake => wrong_row(before, mistake)))

  for player in Set.of([was.player, now.player]) {
    last = model.last_foul(after, player)
    if last == model.last_foul(before, player) { continue }
    lines.push(match last {
      some(row) => "{who(player)} now fouls out at {moment(after[row])}."
      none => "{who(player)} no longer fouls out."
    })
  }

  lines
}

fn changed(was: Str, now: Str) -> Text {
  if was == now { now } else { "{was} -> {now}" }
}

fn in_bonus(rows: [Row], period: Int, is_home: Bool) -> Text {
  i = model.team_foul_rows(rows, period, not is_home).get(model.team_limit - 1) else return "no"
  "after F{i} at {rows[i].time()}"
}

fn summary(wrong: [Wrong]) -> Text {
  if wrong.is_empty() { return "No free throw was wrongly awarded or missed." }

  awarded = wrong.count(mistake => mistake is :awarded(_, _, _))
  missed = wrong.count(mistake => mistake is :missed(_, _, _))
  "Free throws: {awarded} wrongly awarded, {missed} wrongly missed"
}

fn wrong_row(rows: [Row], mistake: Wrong) -> Text {
  match mistake {
    :awarded(foul, shot, shooter) => {
      outcome = if model.is_made(shot) { "scored" } else { "didn't score" }
      "F{foul} {moment(rows[shot])} wrongly awarded {who(shooter)}, {outcome}"
    }
    :missed(foul, is_home, number) =>
      "F{foul} {moment(rows[foul])} wrongly missed {team(is_home)}, shot {number}"
  }
}

fn contradiction(rows: [Row], found: Contradiction) -> Text {
  at = "{moment(rows[found.row])} (line {found.row + 1})"
  evidence = "{moment(rows[found.evidence])} (line {found.evidence + 1})"
  if not found.is_on_bench {
    return "{who(found.player)} fouls out at {evidence}, yet appears at {at}"
  }

  comes_on = rows[found.evidence].action == :sub(found.player)
  "{who(found.player)} fouls at {at}, yet {if comes_on { "only comes on" } else { "went off" }} at {evidence}"
}

fn sort(call: Call) -> Text {
  call.sort.word + if call.is_void { ", void" } else { "" }
}

fn who(player: Name) -> Text { "{player.name} ({team(player.is_home)})" }

fn team(is_home: Bool) -> Str {
  if is_home { "H" } else { "A" }
}

fn moment(row: Row) -> Text { "P{row.period} {row.time()}" }
