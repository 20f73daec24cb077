// These tests run the real main on a simulated machine.
import extra/tui
import server/scenarios {
  CommandResult, becomes_true, read_file, run_command, start_command, write_file,
}
import ./games { SavingCommand, changes, final, low_limit_heading, three_wrongs }
import ./model { Call, Step }
import ./transcript { Request, Script }
import ./sessions/helpers { enter, opening, with_game }

const help: Str = """
  charge FOUL PLAYER [KIND]           charge a foul to another player, of either team
  kind FOUL KIND                      change what kind of foul it was
  void FOUL                           it was never a foul
  restore FOUL                        a void foul was a foul after all
  delete FOUL                         take out a foul that was typed by mistake
  cancel FOUL                         cancel a foul's wrongly awarded free throws
  reinstate FOUL                      reinstate a foul's cancelled free throws
  shoot FOUL PLAYER made|missed TIME  record a wrongly missed free throw that was shot late
  status                              show the bonus, the wrong free throws and any contradictions
  fouls [PERIOD]                      list the fouls
  points                              show the points to cancel, those cancelled and the shots owed
  help                                show this list
  quit                                leave the console
  A KIND is one of: personal, offensive, double, and-one, shooting2, shooting3, flagrant, technical, bench

  """

test "a game opens with its status" with scenarios {
  with_game(final, () => {
    expect run_command("game") == CommandResult { stdout: opening }
  })
}

test "control characters in a name don't reach the terminal" with scenarios {
  text = "home H A\u{1B}\naway O B\nplayer-foul-limit 1\nperiod 1\n1:00 foul F1 A\u{1B} double\n0:59 play A\u{1B}"
  with_game(text, () => {
    expect run_command("game").stdout.contains("Contradiction: A\u{FFFD} (H)")
  })
}

test "fouls lists one period, which may have none, and has to be in the game" with scenarios {
  text = """
    home Hawks Diaz Novak Tran Coach
    away Owls Lee Kim Moss
    player-foul-limit 2
    period 1
    9:00 foul F1 Diaz personal
    period 2
    period 3
    8:00 foul F2 Lee offensive
    0:03.4 foul F3 Diaz double

    """
  printed = """
    Period  Team   Fouls  In the bonus
    1       Hawks  1      no
    1       Owls   0      no
    2       Hawks  0      no
    2       Owls   0      no
    3       Hawks  1      no
    3       Owls   1      no
    No free throw was wrongly awarded or missed.
    Foul  Time       Player        Kind       Team foul  Due  Shot
    F2    P3 8:00    Lee (Owls)    offensive  1          0    0
    F3    P3 0:03.4  Diaz (Hawks)  double     1          0    0     fouls out
    No fouls.
    The game has no period 4.
    Usage: fouls [PERIOD]

    """
  with_game(text, () => {
    input = "fouls 3\nfouls 2\nfouls 4\nfouls 1 2\n"
    expect run_command("game", input: input) == CommandResult { exit_code: 1, stdout: printed }
    expect read_file("game") == text
  })
}

test "commands run until quit, and a failed one makes the exit code 1" with scenarios {
  with_game(final, () => {
    expect run_command("game", input: "\nstatus\nquit\nstatus\n")
      == CommandResult { stdout: opening + opening }
    expect run_command("game", input: "dunk\nstatus") == CommandResult {
      exit_code: 1,
      stdout: "{opening}dunk isn't a command. Try help.\n{opening}",
    }
  })
}

test "a mistyped command says what's wrong, and nothing after quit is run" with scenarios {
  text = """
    home Hawks Diaz Novak Tran Coach
    away Owls Lee Kim Moss
    period 1
    9:00 foul F1 Diaz personal

    """
  printed = """
    Period  Team   Fouls  In the bonus
    1       Hawks  1      no
    1       Owls   0      no
    No free throw was wrongly awarded or missed.
    {help}dunk isn't a command. Try help.
    rude isn't a kind of foul: personal, offensive, double, and-one, shooting2, shooting3, flagrant, technical, bench
    Usage: charge FOUL PLAYER [KIND]

    """
  with_game(text, () => {
    input = "HELP\n\ndunk\nkind F1 rude\ncharge F1\nquit\nvoid F1\ny\n"
    expect run_command("game", input: input) == CommandResult { exit_code: 1, stdout: printed }
    expect read_file("game") == text
  })
}

test "help lists every command, and every kind of foul" with scenarios {
  with_game(each(final, three_wrongs), () => {
    status = run_command("game").stdout
    expect run_command("game", input: "help") == CommandResult { stdout: status + help }
  })
}

test "without a yes, nothing changes" with scenarios {
  with_game(final, () => {
    (answer, said) = each(
      ("n", "Not committed."),
      ("", "Not committed."),
      ("yep", "Not committed, because \"yep\" isn't y or n. That line wasn't run."),
      ("void F1", "Not committed, because \"void F1\" isn't y or n. That line wasn't run."),
      ("\tVoid  F1 \r", "Not committed, because \"Void  F1\" isn't y or n. That line wasn't run."),
    )
    expect run_command("game", input: "void F3\n{answer}\nstatus\n").stdout
      .ends_with("{said}\n{opening}")
    expect run_command("game", input: "void F3\n").stdout.ends_with("Not committed.\n")
    expect read_file("game") == final
  })
}

test "a generated session prints and saves what the model does" (script: Script) with scenarios {
  set_time_limit(120s)
  expect_session(script)
}

// Generated games seldom have a shooter who is still in the game, or two remedies to one foul.
test "every way to put one foul's free throws right matches the model" with scenarios {
  set_time_limit(120s)
  shots: List<List<Step>> = [
    [],
    [:act(:free_throw(:cat, 0))],
    [:act(:free_throw(:ann, 0)), :cancelled_free_throw(:cat, 0)],
    [
      :cancelled_free_throw(:dee, 0),
      :act(:free_throw(:cat, 0)),
      :act(:free_throw(:cat, 0)),
      :act(:free_throw(:dee, 0)),
    ],
  ]
  endings: List<List<Step>> = [[], [:buzzer, :foul(:dee), :foul(:dee)], [:next_period]]
  shoot = Request.fix(:shoot(each(:bea, :dee), each(:same_time, :later, :too_early)))
  requests = [shoot, :fix(:cancel), shoot, :fix(:reinstate), :amend(:void), :fix(:cancel)]
  expect_session(Script {
    steps: [Step.act(:foul(Call { player: :ann, sort: :flagrant, is_void: false }))]
      + each(shots)
      + each(endings),
    requests: requests.map(request => (0, request, :yes)),
  })
}

// Generated games seldom have a foul whose time says when a period started, or how far it has got.
test "every way to delete a foul near a buzzer matches the model" with scenarios {
  set_time_limit(120s)
  waits: List<List<Step>> = [[], [:tick], [:tick, :tick]]
  first_period: List<Step> = [
    :foul(:ann),
    :act(:free_throw(:cat, 0)),
    :buzzer,
    :foul(:ann),
    :foul(:ann),
  ]
  steps = first_period
    + [:next_period, :foul(:cat)]
    + each(waits)
    + [:act(:sub(:bea)), :act(:play(:ann))]
    + each(waits)
    + [:foul(:dee)]
  shoot = Request.fix(:shoot(:dee, :same_time))
  expect_session(Script {
    steps,
    requests: [(u8(each(0..5)), :delete, :yes), (1, shoot, :yes), (2, :delete, :yes)],
  })
}

fn expect_session(script: Script) {
  session = transcript.expected(script)
  with_game(session.first_file, () => {
    ran = run_command("game", input: session.input)
    expect ran.stdout.lines().map(line => line.words().list().join(" ")) == session.output
    expect ran.stderr == "" and ran.exit_code == session.exit_code
    expect read_file("game") == session.last_file
  })
}

// Presses the keys, and waits for the terminal's last lines to be these.
fn press(console: scenarios.HostProcess, keys: Str, expected: Str) {
  console.type_text(keys)
  expect becomes_true(1s, () => {
    var pane = tui.Pane.new(80, 24, 0)
    _ = pane.push(console.terminal_output().bytes)
    pane.frame(0)
      .text()
      .lines()
      .map(line => line.trim_end())
      .join("\n")
      .trim_end()
      .ends_with(expected)
  })
}

test "at a terminal, Tab completes, Up recalls, and Ctrl-C declines" with scenarios {
  with_game(final, () => {
    console = start_command("game", has_terminal: true)
    press(console, "", ">")
    press(console, "dunk\r", "Try help.\n>")
    press(console, "void\u{3}", ">")
    press(console, "charge F3 ok\t", "> charge F3 Okafor")
    press(console, "\r", "[y/N]")
    press(console, "\u{3}", "Not committed.\n>")
    expect read_file("game") == final

    press(console, "\u{1B}[A", "> charge F3 Okafor")
    press(console, "\r", "[y/N]")
    press(console, "y\r", "Committed.\n>")
    console.type_text("\u{4}")
    expect console.wait_for_exit(1s) == 0
    expect read_file("game") == final.replace("F3 Novak", "F3 Okafor")
  })
}

test "at a terminal, Enter alone, n and Ctrl-D each decline" with scenarios {
  with_game(final, () => {
    console = start_command("game", has_terminal: true)
    press(console, "", ">")
    press(console, "void F3\r", "[y/N]")
    press(console, each("\r", "n\r", "\u{4}"), "Not committed.\n>")
    expect read_file("game") == final
  })
}

test "a signal ends a console that's waiting for a command" with scenarios {
  with_game(final, () => {
    console = start_command("game", has_terminal: true)
    press(console, "", ">")
    console.signal(:term)
    expect console.wait_for_exit(1s) == 143
  })
}

test "a terminal that can't draw gets plain lines" with scenarios {
  with_game(final, () => {
    console = start_command("TERM=dumb game", has_terminal: true)
    enter(console, "void F3", "[y/N]")
    enter(console, "void F4", "That line wasn't run.")
    enter(console, "void F3", "[y/N]")
    enter(console, "y", "Committed.")
  })
}

test "a signal during the question ends the console at once, and commits nothing" with scenarios {
  with_game(final, () => {
    console = start_command("game", has_terminal: true)
    press(console, "", ">")
    press(console, "void F3\r", "[y/N]")
    console.signal(:term)
    expect console.wait_for_exit(1s) == 143
    expect read_file("game") == final
  })
}

// The Hawks' third foul is in the bonus, and has its two free throws.
const three_fouls: Str = """
  9:30 foul F1 Diaz personal
  9:00 foul F2 Novak personal
  8:00 foul F3 Tran personal
  8:00 free-throw F3 Lee made
  8:00 free-throw F3 Lee missed

  """

test "a piped command that comes where an answer is due is reported, and isn't run" with scenarios {
  text = low_limit_heading + three_fouls
  printed = """
    Period  Team   Fouls  In the bonus
    1       Hawks  3      no
    1       Owls   0      after F2 at 9:00
    No free throw was wrongly awarded or missed.
    F1 at P1 9:30: Diaz (Hawks), personal -> Diaz (Hawks), personal, void
    Period  Team   Fouls   In the bonus
    1       Hawks  3 -> 2  no
    1       Owls   0       after F2 at 9:00 -> after F3 at 8:00
    Free throws: 2 wrongly awarded, 0 wrongly missed
      F3  P1 8:00  wrongly awarded  Lee (Owls), scored        (new)
      F3  P1 8:00  wrongly awarded  Lee (Owls), didn't score  (new)
    Commit this amendment? [y/N]
    Not committed, because "void F2" isn't y or n. That line wasn't run.
    Foul  Time     Player         Kind      Team foul  Due  Shot
    F1    P1 9:30  Diaz (Hawks)   personal  1          0    0
    F2    P1 9:00  Novak (Hawks)  personal  2          0    0
    F3    P1 8:00  Tran (Hawks)   personal  3          2    2

    """
  with_game(text, () => {
    input = "void F1\nvoid F2\nfouls\n"
    expect run_command("game", input: input) == CommandResult { exit_code: 1, stdout: printed }
    expect read_file("game") == text
  })
}

test "every question reports an answer that isn't y or n, and the console goes on" with scenarios {
  text = low_limit_heading + three_fouls + "7:00 foul F4 Lee and-one\n"
  printed = """
    Period  Team   Fouls  In the bonus
    1       Hawks  3      no
    1       Owls   1      after F2 at 9:00
    Free throws: 0 wrongly awarded, 1 wrongly missed
      F4  P1 7:00  wrongly missed  Hawks, shot 1
    F1 at P1 9:30: delete Diaz (Hawks), personal
    Period  Team   Fouls   In the bonus
    1       Hawks  3 -> 2  no
    1       Owls   1       after F2 at 9:00 -> after F3 at 8:00
    Free throws: 2 wrongly awarded, 1 wrongly missed
      F3  P1 8:00  wrongly awarded  Lee (Owls), scored        (new)
      F3  P1 8:00  wrongly awarded  Lee (Owls), didn't score  (new)
      F4  P1 7:00  wrongly missed   Hawks, shot 1             (as before)
    Commit this amendment? [y/N]
    Not committed, because "yep" isn't y or n. That line wasn't run.
    F4 at P1 7:00: shoot at P1 7:00, Diaz (Hawks), scored
    No free throw was wrongly awarded or missed.
    No longer wrong:
      F4  P1 7:00  wrongly missed  Hawks, shot 1
    Score change: Hawks +1, Owls 0
    Commit this amendment? [y/N]
    Not committed, because "quit" isn't y or n. That line wasn't run.
    F1 at P1 9:30: Diaz (Hawks), personal -> Diaz (Hawks), personal, void
    Period  Team   Fouls   In the bonus
    1       Hawks  3 -> 2  no
    1       Owls   1       after F2 at 9:00 -> after F3 at 8:00
    Free throws: 2 wrongly awarded, 1 wrongly missed
      F3  P1 8:00  wrongly awarded  Lee (Owls), scored        (new)
      F3  P1 8:00  wrongly awarded  Lee (Owls), didn't score  (new)
      F4  P1 7:00  wrongly missed   Hawks, shot 1             (as before)
    Commit this amendment? [y/N]
    Committed.
    F3 at P1 8:00: cancel 2 free throws
    Free throws: 0 wrongly awarded, 1 wrongly missed
      F4  P1 7:00  wrongly missed  Hawks, shot 1  (as before)
    No longer wrong:
      F3  P1 8:00  wrongly awarded  Lee (Owls), scored
      F3  P1 8:00  wrongly awarded  Lee (Owls), didn't score
    Score change: Hawks 0, Owls -1
    Commit this amendment? [y/N]
    Not committed, because "points" isn't y or n. That line wasn't run.
    Team   Points to cancel  Points cancelled  Shots owed
    Hawks  0                 0                 1
    Owls   1                 0                 0

    """
  with_game(text, () => {
    input =
      "delete F1\n  yep \nshoot F4 Diaz made 7:00\nquit\nvoid F1\ny\ncancel F3\npoints\npoints\n"
    expect run_command("game", input: input) == CommandResult { exit_code: 1, stdout: printed }
    expect read_file("game") == text.replace("F1 Diaz personal", "F1 Diaz personal void")
  })
}

test "n, no, a blank line and the input's end are a plain no" with scenarios {
  text = low_limit_heading + three_fouls
  printed = """
    Period  Team   Fouls  In the bonus
    1       Hawks  3      no
    1       Owls   0      after F2 at 9:00
    No free throw was wrongly awarded or missed.
    F1 at P1 9:30: Diaz (Hawks), personal -> Diaz (Hawks), personal, void
    Period  Team   Fouls   In the bonus
    1       Hawks  3 -> 2  no
    1       Owls   0       after F2 at 9:00 -> after F3 at 8:00
    Free throws: 2 wrongly awarded, 0 wrongly missed
      F3  P1 8:00  wrongly awarded  Lee (Owls), scored        (new)
      F3  P1 8:00  wrongly awarded  Lee (Owls), didn't score  (new)
    Commit this amendment? [y/N]
    Not committed.
    F1 at P1 9:30: Diaz (Hawks), personal -> Diaz (Hawks), personal, void
    Period  Team   Fouls   In the bonus
    1       Hawks  3 -> 2  no
    1       Owls   0       after F2 at 9:00 -> after F3 at 8:00
    Free throws: 2 wrongly awarded, 0 wrongly missed
      F3  P1 8:00  wrongly awarded  Lee (Owls), scored        (new)
      F3  P1 8:00  wrongly awarded  Lee (Owls), didn't score  (new)
    Commit this amendment? [y/N]
    Not committed.
    F1 at P1 9:30: delete Diaz (Hawks), personal
    Period  Team   Fouls   In the bonus
    1       Hawks  3 -> 2  no
    1       Owls   0       after F2 at 9:00 -> after F3 at 8:00
    Free throws: 2 wrongly awarded, 0 wrongly missed
      F3  P1 8:00  wrongly awarded  Lee (Owls), scored        (new)
      F3  P1 8:00  wrongly awarded  Lee (Owls), didn't score  (new)
    Commit this amendment? [y/N]
    Not committed.
    F1 at P1 9:30: Diaz (Hawks), personal -> Diaz (Hawks), personal, void
    Period  Team   Fouls   In the bonus
    1       Hawks  3 -> 2  no
    1       Owls   0       after F2 at 9:00 -> after F3 at 8:00
    Free throws: 2 wrongly awarded, 0 wrongly missed
      F3  P1 8:00  wrongly awarded  Lee (Owls), scored        (new)
      F3  P1 8:00  wrongly awarded  Lee (Owls), didn't score  (new)
    Commit this amendment? [y/N]
    Committed.
    F3 at P1 8:00: cancel 2 free throws
    No free throw was wrongly awarded or missed.
    No longer wrong:
      F3  P1 8:00  wrongly awarded  Lee (Owls), scored
      F3  P1 8:00  wrongly awarded  Lee (Owls), didn't score
    Score change: Hawks 0, Owls -1
    Commit this amendment? [y/N]
    Not committed.

    """
  with_game(text, () => {
    input = "void F1\n No \nvoid F1\n\ndelete F1\nN\nvoid F1\nYES\ncancel F3\n"
    expect run_command("game", input: input) == CommandResult { stdout: printed }
    expect read_file("game") == text.replace("F1 Diaz personal", "F1 Diaz personal void")
  })
}

test "at a terminal with piped output, the question follows its preview there" with scenarios {
  with_game(final, () => {
    console = start_command("game", has_piped_output: true, has_terminal: true)
    enter(console, "charge F3 Lee", "(new)\nCommit this amendment? [y/N]\n")
    enter(console, "y", "Committed.\n")
    expect console.stdout().starts_with("{opening}Type help for the commands.\nF3 at P1 7:12")
    expect read_file("game") == final.replace("F3 Novak", "F3 Lee")
  })
}

test "with piped output, typing at a terminal prints what a pipe would, and draws nothing"
    with scenarios {
  SavingCommand { game, line, .. } = each(changes)
  input = "{line}\n{each("y", " No ", "", "points")}\nstatus\nquit\n"
  with_game(game, () => {
    status = run_command("game").stdout
    piped = run_command("game", input: input).stdout
    saved = read_file("game")

    write_file("game", game)
    console = start_command("game", has_piped_output: true, has_terminal: true)
    console.type_text(input)
    expect console.wait_for_exit(5s) == 0
    expect console.stdout() == "{status}Type help for the commands.\n{piped[status.size..]}"
    expect console.terminal_output() == "" and read_file("game") == saved
  })
}
