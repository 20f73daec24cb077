// charge, kind, void and restore, and the contradictions that get them refused.
import server/scenarios { CommandResult, read_file, run_command }
import ../games { final, short_game }
import ./helpers { opening, quiet_status, with_game }

const refused: Str = "Refused. The amendment would contradict other events:\n"

test "an amendment is shown, confirmed and saved" with scenarios {
  with_game(final, () => {
    shown = """
      F3 at P1 7:12: Novak (Hawks), personal -> Lee (Owls), personal
      Period  Team   Fouls   In the bonus
      1       Hawks  5 -> 4  no
      1       Owls   1 -> 2  after F5 at 5:48 -> after F6 at 4:10
      Free throws: 2 wrongly awarded, 0 wrongly missed
        F6  P1 4:10  wrongly awarded  Moss (Owls), scored  (new)
        F6  P1 4:10  wrongly awarded  Moss (Owls), scored  (new)
      Commit this amendment? [y/N]
      Committed.

      """
    expect run_command("game", input: "charge F3 Lee\n{each("y", " YES ")}\n")
      == CommandResult { stdout: opening + shown }
    expect read_file("game") == final.replace("F3 Novak", "F3 Lee")
  })
}

test "an amendment that changes nothing says so" with scenarios {
  with_game(final, () => {
    expect run_command("game", input: "restore F1").stdout
      == "{opening}F1 is already recorded that way.\n"
  })
}

test "a bench technical that becomes a player's counts, and brings the bonus forward"
    with scenarios {
  text = """
    home Hawks Diaz Novak Tran Coach
    away Owls Lee Kim Moss
    team-foul-limit 1
    period 1
    9:30 foul F1 Coach bench
    9:30 free-throw F1 Lee made
    9:00 foul F2 Diaz personal
    8:00 foul F3 Novak double
    8:00 foul F4 Lee double
    7:00 foul F5 Tran flagrant
    7:00 free-throw F5 Kim made
    7:00 free-throw F5 Kim missed
    6:00 foul F6 Diaz shooting3
    6:00 free-throw F6 Moss made
    6:00 free-throw F6 Moss made

    """
  printed = """
    Period  Team   Fouls  In the bonus
    1       Hawks  4      after F4 at 8:00
    1       Owls   1      after F2 at 9:00
    Free throws: 0 wrongly awarded, 1 wrongly missed
      F6  P1 6:00  wrongly missed  Owls, shot 3
    Foul  Time     Player         Kind       Team foul  Due  Shot
    F1    P1 9:30  Coach (Hawks)  bench      -          1    1
    F2    P1 9:00  Diaz (Hawks)   personal   1          0    0
    F3    P1 8:00  Novak (Hawks)  double     2          0    0
    F4    P1 8:00  Lee (Owls)     double     1          0    0
    F5    P1 7:00  Tran (Hawks)   flagrant   3          2    2
    F6    P1 6:00  Diaz (Hawks)   shooting3  4          3    2
    F1 at P1 9:30: Coach (Hawks), bench -> Coach (Hawks), technical
    Period  Team   Fouls   In the bonus
    1       Hawks  4 -> 5  after F4 at 8:00
    1       Owls   1       after F2 at 9:00 -> after F1 at 9:30
    Free throws: 0 wrongly awarded, 3 wrongly missed
      F2  P1 9:00  wrongly missed  Owls, shot 1  (new)
      F2  P1 9:00  wrongly missed  Owls, shot 2  (new)
      F6  P1 6:00  wrongly missed  Owls, shot 3  (as before)
    Commit this amendment? [y/N]
    Committed.
    Team   Points to cancel  Points cancelled  Shots owed
    Hawks  0                 0                 0
    Owls   0                 0                 3

    """
  with_game(text, () => {
    input = "fouls\nkind F1 technical\ny\npoints\n"
    expect run_command("game", input: input) == CommandResult { stdout: printed }
    expect read_file("game") == text.replace("Coach bench", "Coach technical")
  })
}

test "a void foul stays void when its kind changes, and is restored when it's charged"
    with scenarios {
  text = """
    home Hawks Diaz Novak Tran Coach
    away Owls Lee Kim Moss
    period 1
    9:00 foul F1 Diaz personal void
    9:00 free-throw F1 Tran made

    """
  printed = """
    Period  Team   Fouls  In the bonus
    1       Hawks  0      no
    1       Owls   0      no
    Free throws: 1 wrongly awarded, 0 wrongly missed
      F1  P1 9:00  wrongly awarded  Tran (Hawks), scored
    F1 is already recorded that way.
    F1 at P1 9:00: Diaz (Hawks), personal, void -> Diaz (Hawks), offensive, void
    Period  Team   Fouls  In the bonus
    1       Hawks  0      no
    1       Owls   0      no
    Free throws: 1 wrongly awarded, 0 wrongly missed
      F1  P1 9:00  wrongly awarded  Tran (Hawks), scored  (as before)
    Commit this amendment? [y/N]
    Committed.
    F1 at P1 9:00: Diaz (Hawks), offensive, void -> Lee (Owls), and-one
    Period  Team   Fouls   In the bonus
    1       Hawks  0       no
    1       Owls   0 -> 1  no
    No free throw was wrongly awarded or missed.
    No longer wrong:
      F1  P1 9:00  wrongly awarded  Tran (Hawks), scored
    Commit this amendment? [y/N]
    Committed.
    F1 is already recorded that way.
    F1 is already recorded that way.
    Foul  Time     Player      Kind     Team foul  Due  Shot
    F1    P1 9:00  Lee (Owls)  and-one  1          1    1

    """
  with_game(text, () => {
    input =
      "void F1\nkind F1 offensive\ny\ncharge F1 Lee and-one\ny\ncharge f1 LEE\nrestore F1\nfouls\n"
    expect run_command("game", input: input) == CommandResult { stdout: printed }
    expect read_file("game") == text.replace("Diaz personal void", "Lee and-one")
  })
}

test "an amendment that fouls out a player who appears later is refused without a question"
    with scenarios {
  with_game(final, () => {
    refusal = """
      Refused. The amendment would contradict other events:
        Diaz (Hawks) fouls out at P2 3:57 (line 27), yet appears at P2 1:15 (line 29)

      """
    expect run_command("game", input: "charge F10 Diaz\n")
      == CommandResult { exit_code: 1, stdout: opening + refusal }
    expect read_file("game") == final
  })
}

test "a foul at the buzzer can't put out a player who is still on well into the next period"
    with scenarios {
  time = each("7:42", "0:30", "9:00.1")
  text = """
    home Hawks Diaz Okafor Tran
    away Owls Lee
    player-foul-limit 2
    period 1
    9:41 foul F1 Diaz personal
    0:00 foul F2 Okafor personal
    period 2
    {time} foul F3 Lee personal
    {time} sub Tran for Diaz
    """
  with_game(text, () => {
    expect run_command("game", input: "charge F2 Diaz\n").stdout
      .ends_with("fouls out at P1 0:00 (line 6), yet appears at P2 {time} (line 9)\n")
  })
}

test "an offensive foul can be a player's last, though its turnover is listed below it"
    with scenarios {
  text = short_game([
    "9:30 foul F1 Novak personal",
    "8:00 foul F2 Diaz offensive",
    "8:00 play Diaz turnover",
    "8:00 sub Tran for Diaz",
  ])
  status = quiet_status([(2, 0)])
  with_game(text, () => {
    expect run_command("game", input: "charge F1 Diaz\ny\nstatus\n") == CommandResult {
      stdout: status
        + "F1 at P1 9:30: Novak (Hawks), personal -> Diaz (Hawks), personal\n{status}"
        + "Diaz (Hawks) now fouls out at P1 8:00.\n"
        + "Commit this amendment? [y/N]\nCommitted.\n{status}",
    }

    expect read_file("game") == text.replace("F1 Novak", "F1 Diaz")
    expect run_command("game") == CommandResult { stdout: status }
  })
}

test "a play a tenth of a second after a last foul is a contradiction, and its turnover isn't"
    with scenarios {
  text = short_game([
    "9:30 foul F1 Diaz personal",
    "8:00 foul F2 Diaz offensive",
    "8:00 play Diaz turnover",
    "7:59.9 play Diaz steal",
  ])
  with_game(text, () => {
    expect run_command("game") == CommandResult {
      stdout: quiet_status([(2, 0)])
        + "Contradiction: Diaz (Hawks) fouls out at P1 8:00 (line 6), "
        + "yet appears at P1 7:59.9 (line 8)\n",
    }
  })
}

test "a free throw at the time of a last foul is an appearance, and a turnover isn't"
    with scenarios {
  text = short_game([
    "9:30 foul F1 Novak personal",
    "8:00 foul F2 Diaz offensive",
    "8:00 play Diaz turnover",
    "8:00 foul F3 Lee technical",
    "8:00 free-throw F3 Diaz made",
  ])
  with_game(text, () => {
    expect run_command("game", input: "charge F1 Diaz\n") == CommandResult {
      exit_code: 1,
      stdout: quiet_status([(2, 1)])
        + refused
        + "  Diaz (Hawks) fouls out at P1 8:00 (line 6), yet appears at P1 8:00 (line 9)\n",
    }
  })
}

test "after a last foul at the buzzer, a play at the next period's start is an appearance"
    with scenarios {
  text = short_game([
    "9:30 foul F1 Novak personal",
    "0:00 foul F2 Diaz offensive",
    "0:00 play Diaz turnover",
    "period 2",
    "10:00 play Diaz jump ball",
  ])
  with_game(text, () => {
    expect run_command("game", input: "charge F1 Diaz\n") == CommandResult {
      exit_code: 1,
      stdout: quiet_status([(2, 0), (0, 0)])
        + refused
        + "  Diaz (Hawks) fouls out at P1 0:00 (line 6), yet appears at P2 10:00 (line 9)\n",
    }
  })
}

test "a player on the bench can be charged with a technical, and no other foul" with scenarios {
  text = """
    home Hawks Diaz Novak Tran Coach
    away Owls Lee Kim Moss
    period 1
    9:00 foul F1 Lee personal
    8:00 sub Tran for Diaz
    7:00 foul F2 Kim personal

    """
  printed = """
    Period  Team   Fouls  In the bonus
    1       Hawks  0      no
    1       Owls   2      no
    No free throw was wrongly awarded or missed.
    Refused. The amendment would contradict other events:
      Tran (Hawks) fouls at P1 9:00 (line 4), yet only comes on at P1 8:00 (line 5)
    Refused. The amendment would contradict other events:
      Diaz (Hawks) fouls at P1 7:00 (line 6), yet went off at P1 8:00 (line 5)
    F2 at P1 7:00: Kim (Owls), personal -> Diaz (Hawks), technical
    Period  Team   Fouls   In the bonus
    1       Hawks  0 -> 1  no
    1       Owls   2 -> 1  no
    Free throws: 0 wrongly awarded, 1 wrongly missed
      F2  P1 7:00  wrongly missed  Owls, shot 1  (new)
    Commit this amendment? [y/N]
    Committed.

    """
  with_game(text, () => {
    input = "charge F1 Tran\ncharge F2 Diaz\ncharge F2 Diaz technical\ny\n"
    expect run_command("game", input: input) == CommandResult { exit_code: 1, stdout: printed }
    expect read_file("game") == text.replace("Kim personal", "Diaz technical")
  })
}
