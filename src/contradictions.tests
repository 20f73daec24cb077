import ./game_file
import ./games { short_game }

// The contradictions of a short game.
fn contradictions(events: [Str]) -> List<Text> {
  find(game_file.parse(short_game(events))).map(contradiction => {
    "{contradiction.at.line}: {contradiction.player.name} {contradiction.reason.name}, by {contradiction.evidence.line}"
  })
}

const first_foul: Str = "9:00 foul F1 Diaz personal"
const last_foul: Str = "8:00 foul F2 Diaz technical"

test "a player who has fouled out can't appear again" {
  event = each(
    "7:59.9 play Diaz",
    "8:00 free-throw F1 Diaz made",
    "8:00 free-throw F1 Diaz made cancelled",
    "8:00 foul F3 Diaz technical",
    "7:59 sub Okafor for Diaz",
  )
  expect contradictions([first_foul, last_foul, event]) == ["7: Diaz fouled_out, by 6"]
}

test "a player who has fouled out can't come back on, even at once" {
  expect contradictions([
    first_foul,
    last_foul,
    "8:00 sub Okafor for Diaz",
    "8:00 sub Diaz for Okafor",
  ]) == ["8: Diaz fouled_out, by 6"]
}

test "fouling out lasts into later periods" {
  event = each("9:00 sub Diaz for Okafor", "8:00 play Diaz")
  expect contradictions([first_foul, last_foul, "period 2", event]) == ["8: Diaz fouled_out, by 6"]
}

test "a player who fouls out is replaced before the clock runs" {
  expect contradictions([first_foul, last_foul, "8:00 play Lee", "8:00 sub Okafor for Diaz"])
    .is_empty()

  at_the_buzzer = "0:00 foul F2 Diaz personal"
  expect contradictions([first_foul, at_the_buzzer, "period 2", "10:00 sub Okafor for Diaz"])
    .is_empty()
  expect contradictions([
    first_foul,
    at_the_buzzer,
    "period 2",
    "9:00 play Lee",
    "8:00 sub Okafor for Diaz",
  ]) == ["9: Diaz fouled_out, by 6"]
  expect contradictions([first_foul, last_foul, "period 2", "8:00 sub Okafor for Diaz"])
    == ["8: Diaz fouled_out, by 6"]
}

test "a player who fouls out at the buzzer can be replaced at the start of a period of any length" {
  sub = "{each(3, 5, 8, 10, 12, 20)}:00 sub Okafor for Diaz"
  expect contradictions([first_foul, "0:00 foul F2 Diaz personal", "period 2", sub]).is_empty()
}

test "a player who fouls out at the buzzer can't be replaced as late as the next one" {
  at_the_buzzer = "0:00 foul F2 Diaz personal"
  expect contradictions([first_foul, at_the_buzzer, "period 2", "0:00 sub Okafor for Diaz"])
    == ["8: Diaz fouled_out, by 6"]

  second_period = each("0:00 play Lee", "# Nothing was recorded.")
  expect contradictions([
    first_foul,
    at_the_buzzer,
    "period 2",
    second_period,
    "period 3",
    "10:00 sub Okafor for Diaz",
  ]) == ["10: Diaz fouled_out, by 6"]
}

test "a play at the same time as the last foul is fine, whichever line comes first" {
  play = each("8:00 play Diaz", "08:00.0 play Diaz")
  expect contradictions([first_foul, play, last_foul]).is_empty()
  expect contradictions([first_foul, last_foul, play]).is_empty()
}

test "a foul after fouling out doesn't excuse a play at its time" {
  expect contradictions([first_foul, last_foul, "7:00 foul F3 Diaz offensive", "7:00 play Diaz"])
    == ["7: Diaz fouled_out, by 6", "8: Diaz fouled_out, by 6"]
}

test "void fouls and bench technicals don't put a player out, and aren't appearances" {
  other = each("7:00 foul F3 Diaz personal void", "7:00 foul F3 Diaz bench")
  expect contradictions([first_foul, other, "6:00 play Diaz"]).is_empty()
  expect contradictions([first_foul, last_foul, other]).is_empty()
}

test "a player can't foul before coming on, or after going off" {
  expect contradictions([first_foul, "5:00 sub Diaz for Okafor"]) == ["5: Diaz on_bench, by 6"]
  expect contradictions(["9:30 sub Okafor for Diaz", first_foul]) == ["6: Diaz on_bench, by 5"]
  expect contradictions(["9:30 sub Diaz for Okafor", first_foul, "5:00 sub Okafor for Diaz"])
    .is_empty()
}

test "a technical can come from the bench" {
  expect contradictions([last_foul, "5:00 sub Diaz for Okafor"]).is_empty()
}

test "a substitution says nothing about other periods" {
  expect contradictions([first_foul, "period 2", "5:00 sub Diaz for Okafor"]).is_empty()
  expect contradictions(["9:30 sub Okafor for Diaz", "period 2", first_foul]).is_empty()
}
