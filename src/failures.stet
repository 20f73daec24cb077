// What the console says when a command fails.
import io
import system
import ./amendment { Refusal }
import ./commands { BadCommand }
import ./contradictions { Contradiction }
import ./deletion { HasFreeThrows }
import ./events { time_text }
import ./game { Game }
import ./game_file { BadLine }
import ./keyboard { NotAnAnswer }
import ./remedy { Obstacle }
import ./report
import ./sheet { ChangedMeanwhile }

// A command whose change is in the file still fails if a power cut could undo it.
pub data Unsynced {}

// Puts the failure that `raise` passes on into words. It comes in a function, since no parameter's
// type can be one of several. A BadCommand or a BadLine brings its own reason.
pub fn message(
  game: Game,
  raise: fn() -> never fails BadCommand | BadLine | Refusal | Obstacle | HasFreeThrows | NotAnAnswer | ChangedMeanwhile | Unsynced | system.FsError | io.Error,
) -> Text {
  raise() catch e {
    match e {
      BadCommand(bad) => bad.message
      BadLine(bad) =>
        "The game file has changed, and now has a mistake on line {bad.line}: {bad.message}"
      Refusal(refused) => refusal(game, refused.contradictions)
      Obstacle(why) => obstacle(game, why)
      HasFreeThrows(foul) => undeletable(foul)
      NotAnAnswer(other) =>
        "Not committed, because \"{other.line}\" isn't y or n. That line wasn't run."
      ChangedMeanwhile(_) =>
        "Not committed, because the game file changed meanwhile. Enter the amendment again."
      Unsynced(_) => "Committed, but the disk reported an error, so a power cut could undo it."
      system.FsError(reason) => "Error: {reason}"
      io.Error(reason) => "Error: {reason}"
    }
  }
}

fn obstacle(game: Game, why: Obstacle) -> Text {
  match why {
    :nothing_to_do(label, :cancel) => "{label} has no wrongly awarded free throw.\n"
    :nothing_to_do(label, :reinstate) => "{label} has no cancelled free throw.\n"
    :nothing_to_do(label, :shoot(_)) => "{label} has no wrongly missed free throw.\n"
    :due_to(side) => "The free throw is due to {game.setup.team(side)}.\n"
    :clock_is_at(period, clock) => "The clock is already at P{period} {time_text(clock)}.\n"
  }
}

fn undeletable(foul: HasFreeThrows) -> Text {
  count = foul.count.with_noun("recorded free throw", "recorded free throws")
  "{foul.label} can't be deleted, because it has {count}.\n"
}

fn refusal(game: Game, added: [Contradiction]) -> Text {
  "Refused. The amendment would contradict other events:\n"
    + added.map(contradiction => "  {report.contradiction_text(game, contradiction)}\n").join("")
}
