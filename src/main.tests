// These tests run the real main on a simulated machine.
import server/scenarios { CommandResult, becomes_true, run_command, start_command, write_file }

const final: Str = embed "../examples/final.game"

const opening: Str = """
  Period  Team   Fouls  In the bonus
  1       Hawks  5      no
  1       Owls   1      after F5 at 5:48
  2       Hawks  3      after F13 at 2:40
  2       Owls   4      no
  No free throw was wrongly awarded or missed.

  """

// Runs a test's commands on a machine whose file "game" holds this text.
fn with_game(text: Str, scene: fn()) {
  scenarios.run(main, autostart: false, files: [("game", text)], scene)
}

test "a game opens with its status" with scenarios {
  with_game(final, () => {
    expect run_command("game") == CommandResult { stdout: opening }
  })
}

test "a game that can't be loaded exits with 2" with scenarios {
  with_game("home Hawks Diaz\naway Owls Diaz", () => {
    expect run_command("game") == CommandResult {
      exit_code: 2,
      stderr: "fouls: line 2: there are two players called Diaz\n",
    }

    expect run_command("x")
      == CommandResult { exit_code: 2, stderr: "fouls: \"x\": no such file or folder\n" }
    expect run_command("").exit_code == 2
  })
}

test "control characters in a name don't reach the terminal" with scenarios {
  text = "home H A\u{1B}\naway O B\nplayer-foul-limit 1\nperiod 1\n1:00 foul F1 A\u{1B} double\n1:00 play A\u{1B}"
  with_game(text, () => {
    expect run_command("game").stdout.contains("Contradiction: A\u{FFFD} (H)")
  })
}

test "commands run until quit, and a failed one makes the exit code 1" with scenarios {
  with_game(final, () => {
    expect run_command("game", input: "\nstatus\nquit\nstatus\n")
      == CommandResult { stdout: opening + opening }
    expect run_command("game", input: "help").stdout.contains("fouls [PERIOD]")
    expect run_command("game", input: "dunk\nstatus") == CommandResult {
      exit_code: 1,
      stdout: "{opening}dunk isn't a command. Try help.\n{opening}",
    }
  })
}

// Types a line, and waits for the console to print the text.
fn enter(console: scenarios.HostProcess, line: Str, expected: Str) {
  printed = console.stdout().size
  console.type_text("{line}\n")
  expect becomes_true(1s, () => console.stdout()[printed..].contains(expected))
}

test "events that are added during a session are picked up, and a damaged file can be left"
    with scenarios {
  with_game(final, () => {
    console = start_command("game")
    enter(console, "fouls", "F13")
    write_file("game", final + "0:30 foul F14 Vega personal\n")
    enter(console, "status", "was loaded again")
    enter(console, "fouls 2", "F14")
    write_file("game", final + "0:30 foul\n")
    enter(console, "status", "now has a mistake on line 30")
    console.type_text("quit\n")
    expect console.wait_for_exit(1s) == 1
  })
}
