// These tests run the real main on a simulated machine.
import server/scenarios { CommandResult, read_file, run_command }
import ./games { final, three_wrongs }
import ./model { Call, Step }
import ./transcript { Request, Script }
import ./sessions/helpers { opening, with_game }

const help: Str = """
  charge FOUL PLAYER [KIND]           charge a foul to another player, of either team
  kind FOUL KIND                      change what kind of foul it was
  void FOUL                           it was never a foul
  restore FOUL                        a void foul was a foul after all
  delete FOUL                         take out a foul that was typed by mistake
  cancel FOUL                         cancel a foul's wrongly awarded free throws
  reinstate FOUL                      reinstate a foul's cancelled free throws
  shoot FOUL PLAYER made|missed TIME  record a wrongly missed free throw that was shot late
  status                              show the bonus, the wrong free throws and any contradictions
  fouls [PERIOD]                      list the fouls
  points                              show the points to cancel, those cancelled and the shots owed
  help                                show this list
  quit                                leave the console
  A KIND is one of: personal, offensive, double, and-one, shooting2, shooting3, flagrant, technical, bench

  """

test "a game opens with its status" with scenarios {
  with_game(final, () => {
    expect run_command("game") == CommandResult { stdout: opening }
  })
}

test "control characters in a name don't reach the terminal" with scenarios {
  text = "home H A\u{1B}\naway O B\nplayer-foul-limit 1\nperiod 1\n1:00 foul F1 A\u{1B} double\n0:59 play A\u{1B}"
  with_game(text, () => {
    expect run_command("game").stdout.contains("Contradiction: A\u{FFFD} (H)")
  })
}

test "fouls lists one period, which may have none, and has to be in the game" with scenarios {
  text = """
    home Hawks Diaz Novak Tran Coach
    away Owls Lee Kim Moss
    player-foul-limit 2
    period 1
    9:00 foul F1 Diaz personal
    period 2
    period 3
    8:00 foul F2 Lee offensive
    0:03.4 foul F3 Diaz double

    """
  printed = """
    Period  Team   Fouls  In the bonus
    1       Hawks  1      no
    1       Owls   0      no
    2       Hawks  0      no
    2       Owls   0      no
    3       Hawks  1      no
    3       Owls   1      no
    No free throw was wrongly awarded or missed.
    Foul  Time       Player        Kind       Team foul  Due  Shot
    F2    P3 8:00    Lee (Owls)    offensive  1          0    0
    F3    P3 0:03.4  Diaz (Hawks)  double     1          0    0     fouls out
    No fouls.
    The game has no period 4.
    Usage: fouls [PERIOD]

    """
  with_game(text, () => {
    input = "fouls 3\nfouls 2\nfouls 4\nfouls 1 2\n"
    expect run_command("game", input: input) == CommandResult { exit_code: 1, stdout: printed }
    expect read_file("game") == text
  })
}

test "commands run until quit, and a failed one makes the exit code 1" with scenarios {
  with_game(final, () => {
    expect run_command("game", input: "\nstatus\nquit\nstatus\n")
      == CommandResult { stdout: opening + opening }
    expect run_command("game", input: "dunk\nstatus") == CommandResult {
      exit_code: 1,
      stdout: "{opening}dunk isn't a command. Try help.\n{opening}",
    }
  })
}

test "a mistyped command says what's wrong, and nothing after quit is run" with scenarios {
  text = """
    home Hawks Diaz Novak Tran Coach
    away Owls Lee Kim Moss
    period 1
    9:00 foul F1 Diaz personal

    """
  printed = """
    Period  Team   Fouls  In the bonus
    1       Hawks  1      no
    1       Owls   0      no
    No free throw was wrongly awarded or missed.
    {help}dunk isn't a command. Try help.
    rude isn't a kind of foul: personal, offensive, double, and-one, shooting2, shooting3, flagrant, technical, bench
    Usage: charge FOUL PLAYER [KIND]

    """
  with_game(text, () => {
    input = "HELP\n\ndunk\nkind F1 rude\ncharge F1\nquit\nvoid F1\ny\n"
    expect run_command("game", input: input) == CommandResult { exit_code: 1, stdout: printed }
    expect read_file("game") == text
  })
}

test "help lists every command, and every kind of foul" with scenarios {
  with_game(each(final, three_wrongs), () => {
    status = run_command("game").stdout
    expect run_command("game", input: "help") == CommandResult { stdout: status + help }
  })
}

test "a generated session prints and saves what the model does" (script: Script) with scenarios {
  set_time_limit(120s)
  expect_session(script)
}

// Generated games seldom have a shooter who is still in the game, or two remedies to one foul.
test "every way to put one foul's free throws right matches the model" with scenarios {
  set_time_limit(120s)
  shots: List<List<Step>> = [
    [],
    [:act(:free_throw(:cat, 0))],
    [:act(:free_throw(:ann, 0)), :cancelled_free_throw(:cat, 0)],
    [
      :cancelled_free_throw(:dee, 0),
      :act(:free_throw(:cat, 0)),
      :act(:free_throw(:cat, 0)),
      :act(:free_throw(:dee, 0)),
    ],
  ]
  endings: List<List<Step>> = [[], [:buzzer, :foul(:dee), :foul(:dee)], [:next_period]]
  shoot = Request.fix(:shoot(each(:bea, :dee), each(:same_time, :later, :too_early)))
  requests = [shoot, :fix(:cancel), shoot, :fix(:reinstate), :amend(:void), :fix(:cancel)]
  expect_session(Script {
    steps: [Step.act(:foul(Call { player: :ann, sort: :flagrant, is_void: false }))]
      + each(shots)
      + each(endings),
    requests: requests.map(request => (0, request, :yes)),
  })
}

// Generated games seldom have a foul whose time says when a period started, or how far it has got.
test "every way to delete a foul near a buzzer matches the model" with scenarios {
  set_time_limit(120s)
  waits: List<List<Step>> = [[], [:tick], [:tick, :tick]]
  first_period: List<Step> = [
    :foul(:ann),
    :act(:free_throw(:cat, 0)),
    :buzzer,
    :foul(:ann),
    :foul(:ann),
  ]
  steps = first_period
    + [:next_period, :foul(:cat)]
    + each(waits)
    + [:act(:sub(:bea)), :act(:play(:ann))]
    + each(waits)
    + [:foul(:dee)]
  shoot = Request.fix(:shoot(:dee, :same_time))
  expect_session(Script {
    steps,
    requests: [(u8(each(0..5)), :delete, :yes), (1, shoot, :yes), (2, :delete, :yes)],
  })
}

fn expect_session(script: Script) {
  session = transcript.expected(script)
  with_game(session.first_file, () => {
    ran = run_command("game", input: session.input)
    expect ran.stdout.lines().map(line => line.words().list().join(" ")) == session.output
    expect ran.stderr == "" and ran.exit_code == session.exit_code
    expect read_file("game") == session.last_file
  })
}
