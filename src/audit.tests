import ./game_file

// Audits a period in which the bonus starts after one foul. Its events start on line 5.
fn audit(events: [Str]) -> List<Text> {
  game = game_file.parse(
    "home Hawks Diaz\naway Owls Lee\nteam-foul-limit 1\nperiod 1\n"
      + events.map(event => "1:00 {event}\n").join("")
  )
  findings(game).map(finding => {
    label = game.log.fouls()[finding.foul].label
    match finding.wrong {
      :awarded(shot) => "{label} awarded on line {shot.at.line}"
      :missed(team, number) => "{label} missed {team.name} {number}"
    }
  })
}

test "free throws that were due and shot are right, whether or not they scored" {
  expect audit([
    "foul F1 Diaz personal",
    "foul F2 Diaz personal",
    "free-throw F2 Lee missed",
    "free-throw F2 Lee made",
  ]).is_empty()
}

test "free throws before the bonus were wrongly awarded" {
  expect audit(["foul F1 Diaz personal", "free-throw F1 Lee made"]) == ["F1 awarded on line 6"]
}

test "free throws that the bonus called for and nobody shot were wrongly missed" {
  expect audit(["foul F1 Diaz personal", "foul F2 Diaz personal", "free-throw F2 Lee made"])
    == ["F2 missed away 2"]
}

test "of too many free throws, the last are the wrong ones" {
  expect audit(["foul F1 Diaz and-one", "free-throw F1 Lee missed", "free-throw F1 Lee made"])
    == ["F1 awarded on line 7"]
}

test "a free throw by the team that fouled doesn't make up for the other team's" {
  expect audit(["foul F1 Lee technical", "free-throw F1 Lee made"])
    == ["F1 awarded on line 6", "F1 missed home 1"]
}

test "a free throw is judged with the foul that it names, and not the latest one" {
  expect audit([
    "foul F1 Diaz and-one",
    "foul F2 Lee technical",
    "free-throw F1 Lee made",
    "free-throw F2 Lee made",
    "free-throw F1 Lee made",
  ]) == ["F1 awarded on line 9", "F2 awarded on line 8", "F2 missed home 1"]
}

test "a void foul's free throws were wrongly awarded" {
  expect audit(["foul F1 Diaz and-one void", "free-throw F1 Lee made"]) == ["F1 awarded on line 6"]
}

test "a cancelled free throw is never wrong, and fills none of the places due" {
  cancelled = "free-throw F1 {each("Lee", "Diaz")} made cancelled"
  expect audit(["foul F1 Diaz personal", cancelled]).is_empty()
  expect audit(["foul F1 Diaz and-one", cancelled]) == ["F1 missed away 1"]
  expect audit(["foul F1 Diaz and-one", cancelled, "free-throw F1 Lee made"]).is_empty()
}
