// The tests in this folder run the real main on a simulated machine, and have a file for each
// subject. These helpers serve more than one.
import server/scenarios { becomes_true }
import ../main

// Runs a test's commands on a machine whose file "game" holds this text.
pub fn with_game(text: Str, scene: fn()) {
  scenarios.run(main.main, autostart: false, files: [("game", text)], scene)
}

// Types a line, and waits for the console to print the text.
pub fn enter(console: scenarios.HostProcess, line: Str, expected: Str) {
  printed = console.stdout().size
  console.type_text("{line}\n")
  expect becomes_true(1s, () => console.stdout()[printed..].contains(expected))
}

// The status of `games.final`.
pub const opening: Str = """
  Period  Team   Fouls  In the bonus
  1       Hawks  5      no
  1       Owls   1      after F5 at 5:48
  2       Hawks  3      after F13 at 2:40
  2       Owls   4      no
  No free throw was wrongly awarded or missed.

  """

// The status of a game with no bonus and no wrong free throws, from each period's team fouls.
pub fn quiet_status(periods: [(Int, Int)]) -> Text {
  var text = "Period  Team   Fouls  In the bonus\n"
  for index, (hawks, owls) in periods {
    text.add("{index + 1}       Hawks  {hawks}      no\n{index + 1}       Owls   {owls}      no\n")
  }

  text + "No free throw was wrongly awarded or missed.\n"
}
