// Typing at a terminal, whether the output goes there or not.
import extra/tui
import server/scenarios { becomes_true, read_file, run_command, start_command, write_file }
import ../games { SavingCommand, changes, final }
import ./helpers { enter, opening, with_game }

// Presses the keys, and waits for the terminal's last lines to be these.
fn press(console: scenarios.HostProcess, keys: Str, expected: Str) {
  console.type_text(keys)
  expect becomes_true(1s, () => {
    var pane = tui.Pane.new(80, 24, 0)
    _ = pane.push(console.terminal_output().bytes)
    pane.frame(0)
      .text()
      .lines()
      .map(line => line.trim_end())
      .join("\n")
      .trim_end()
      .ends_with(expected)
  })
}

test "at a terminal, Tab completes, Up recalls, and Ctrl-C declines" with scenarios {
  with_game(final, () => {
    console = start_command("game", has_terminal: true)
    press(console, "", ">")
    press(console, "dunk\r", "Try help.\n>")
    press(console, "void\u{3}", ">")
    press(console, "charge F3 ok\t", "> charge F3 Okafor")
    press(console, "\r", "[y/N]")
    press(console, "\u{3}", "Not committed.\n>")
    expect read_file("game") == final

    press(console, "\u{1B}[A", "> charge F3 Okafor")
    press(console, "\r", "[y/N]")
    press(console, "y\r", "Committed.\n>")
    console.type_text("\u{4}")
    expect console.wait_for_exit(1s) == 0
    expect read_file("game") == final.replace("F3 Novak", "F3 Okafor")
  })
}

test "at a terminal, Enter alone, n and Ctrl-D each decline" with scenarios {
  with_game(final, () => {
    console = start_command("game", has_terminal: true)
    press(console, "", ">")
    press(console, "void F3\r", "[y/N]")
    press(console, each("\r", "n\r", "\u{4}"), "Not committed.\n>")
    expect read_file("game") == final
  })
}

test "a signal ends a console that's waiting for a command" with scenarios {
  with_game(final, () => {
    console = start_command("game", has_terminal: true)
    press(console, "", ">")
    console.signal(:term)
    expect console.wait_for_exit(1s) == 143
  })
}

test "a signal during the question ends the console at once, and commits nothing" with scenarios {
  with_game(final, () => {
    console = start_command("game", has_terminal: true)
    press(console, "", ">")
    press(console, "void F3\r", "[y/N]")
    console.signal(:term)
    expect console.wait_for_exit(1s) == 143
    expect read_file("game") == final
  })
}

test "a terminal that can't draw gets plain lines" with scenarios {
  with_game(final, () => {
    console = start_command("TERM=dumb game", has_terminal: true)
    enter(console, "void F3", "[y/N]")
    enter(console, "void F4", "That line wasn't run.")
    enter(console, "void F3", "[y/N]")
    enter(console, "y", "Committed.")
  })
}

test "at a terminal with piped output, the question follows its preview there" with scenarios {
  with_game(final, () => {
    console = start_command("game", has_piped_output: true, has_terminal: true)
    enter(console, "charge F3 Lee", "(new)\nCommit this amendment? [y/N]\n")
    enter(console, "y", "Committed.\n")
    expect console.stdout().starts_with("{opening}Type help for the commands.\nF3 at P1 7:12")
    expect read_file("game") == final.replace("F3 Novak", "F3 Lee")
  })
}

test "with piped output, typing at a terminal prints what a pipe would, and draws nothing"
    with scenarios {
  SavingCommand { game, line, .. } = each(changes)
  input = "{line}\n{each("y", " No ", "", "points")}\nstatus\nquit\n"
  with_game(game, () => {
    status = run_command("game").stdout
    piped = run_command("game", input: input).stdout
    saved = read_file("game")

    write_file("game", game)
    console = start_command("game", has_piped_output: true, has_terminal: true)
    console.type_text(input)
    expect console.wait_for_exit(5s) == 0
    expect console.stdout() == "{status}Type help for the commands.\n{piped[status.size..]}"
    expect console.terminal_output() == "" and read_file("game") == saved
  })
}
