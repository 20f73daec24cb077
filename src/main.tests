// Starting the console, the commands that change nothing, and leaving it. The other tests of the
// whole program are in sessions/, by subject.
import server/scenarios { CommandResult, read_file, run_command }
import ./games { final, three_wrongs }
import ./sessions/helpers { opening, with_game }

const help: Str = """
  charge FOUL PLAYER [KIND]           charge a foul to another player, of either team
  kind FOUL KIND                      change what kind of foul it was
  void FOUL                           it was never a foul
  restore FOUL                        a void foul was a foul after all
  delete FOUL                         take out a foul that was typed by mistake
  cancel FOUL                         cancel a foul's wrongly awarded free throws
  reinstate FOUL                      reinstate a foul's cancelled free throws
  shoot FOUL PLAYER made|missed TIME  record a wrongly missed free throw that was shot late
  status                              show the bonus, the wrong free throws and any contradictions
  fouls [PERIOD]                      list the fouls
  points                              show the points to cancel, those cancelled and the shots owed
  help                                show this list
  quit                                leave the console
  A KIND is one of: personal, offensive, double, and-one, shooting2, shooting3, flagrant, technical, bench

  """

test "a game opens with its status" with scenarios {
  with_game(final, () => {
    expect run_command("game") == CommandResult { stdout: opening }
  })
}

test "control characters in a name don't reach the terminal" with scenarios {
  text = "home H A\u{1B}\naway O B\nplayer-foul-limit 1\nperiod 1\n1:00 foul F1 A\u{1B} double\n0:59 play A\u{1B}"
  with_game(text, () => {
    expect run_command("game").stdout.contains("Contradiction: A\u{FFFD} (H)")
  })
}

test "fouls lists one period, which may have none, and has to be in the game" with scenarios {
  text = """
    home Hawks Diaz Novak Tran Coach
    away Owls Lee Kim Moss
    player-foul-limit 2
    period 1
    9:00 foul F1 Diaz personal
    period 2
    period 3
    8:00 foul F2 Lee offensive
    0:03.4 foul F3 Diaz double

    """
  printed = """
    Period  Team   Fouls  In the bonus
    1       Hawks  1      no
    1       Owls   0      no
    2       Hawks  0      no
    2       Owls   0      no
    3       Hawks  1      no
    3       Owls   1      no
    No free throw was wrongly awarded or missed.
    Foul  Time       Player        Kind       Team foul  Due  Shot
    F2    P3 8:00    Lee (Owls)    offensive  1          0    0
    F3    P3 0:03.4  Diaz (Hawks)  double     1          0    0     fouls out
    No fouls.
    The game has no period 4.
    Usage: fouls [PERIOD]

    """
  with_game(text, () => {
    input = "fouls 3\nfouls 2\nfouls 4\nfouls 1 2\n"
    expect run_command("game", input: input) == CommandResult { exit_code: 1, stdout: printed }
    expect read_file("game") == text
  })
}

test "commands run until quit, and a failed one makes the exit code 1" with scenarios {
  with_game(final, () => {
    expect run_command("game", input: "\nstatus\nquit\nstatus\n")
      == CommandResult { stdout: opening + opening }
    expect run_command("game", input: "dunk\nstatus") == CommandResult {
      exit_code: 1,
      stdout: "{opening}dunk isn't a command. Try help.\n{opening}",
    }
  })
}

test "a mistyped command says what's wrong, and nothing after quit is run" with scenarios {
  text = """
    home Hawks Diaz Novak Tran Coach
    away Owls Lee Kim Moss
    period 1
    9:00 foul F1 Diaz personal

    """
  printed = """
    Period  Team   Fouls  In the bonus
    1       Hawks  1      no
    1       Owls   0      no
    No free throw was wrongly awarded or missed.
    {help}dunk isn't a command. Try help.
    rude isn't a kind of foul: personal, offensive, double, and-one, shooting2, shooting3, flagrant, technical, bench
    Usage: charge FOUL PLAYER [KIND]

    """
  with_game(text, () => {
    input = "HELP\n\ndunk\nkind F1 rude\ncharge F1\nquit\nvoid F1\ny\n"
    expect run_command("game", input: input) == CommandResult { exit_code: 1, stdout: printed }
    expect read_file("game") == text
  })
}

test "help lists every command, and every kind of foul" with scenarios {
  with_game(each(final, three_wrongs), () => {
    status = run_command("game").stdout
    expect run_command("game", input: "help") == CommandResult { stdout: status + help }
  })
}
