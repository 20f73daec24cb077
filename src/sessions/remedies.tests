// cancel, reinstate and shoot.
import server/scenarios { CommandResult, read_file, run_command }
import ../games { final }
import ./helpers { opening, with_game }

test "cancelling is shown, declined, and then confirmed and saved" with scenarios {
  printed = """
    F3 at P1 7:12: Novak (Hawks), personal -> Lee (Owls), personal
    Period  Team   Fouls   In the bonus
    1       Hawks  5 -> 4  no
    1       Owls   1 -> 2  after F5 at 5:48 -> after F6 at 4:10
    Free throws: 2 wrongly awarded, 0 wrongly missed
      F6  P1 4:10  wrongly awarded  Moss (Owls), scored  (new)
      F6  P1 4:10  wrongly awarded  Moss (Owls), scored  (new)
    Commit this amendment? [y/N]
    Committed.
    Team   Points to cancel  Points cancelled  Shots owed
    Hawks  0                 0                 0
    Owls   2                 0                 0
    F6 at P1 4:10: cancel 2 free throws
    No free throw was wrongly awarded or missed.
    No longer wrong:
      F6  P1 4:10  wrongly awarded  Moss (Owls), scored
      F6  P1 4:10  wrongly awarded  Moss (Owls), scored
    Score change: Hawks 0, Owls -2
    Commit this amendment? [y/N]
    Not committed.
    F6 at P1 4:10: cancel 2 free throws
    No free throw was wrongly awarded or missed.
    No longer wrong:
      F6  P1 4:10  wrongly awarded  Moss (Owls), scored
      F6  P1 4:10  wrongly awarded  Moss (Owls), scored
    Score change: Hawks 0, Owls -2
    Commit this amendment? [y/N]
    Committed.
    Period  Team   Fouls  In the bonus
    1       Hawks  4      no
    1       Owls   2      after F6 at 4:10
    2       Hawks  3      after F13 at 2:40
    2       Owls   4      no
    No free throw was wrongly awarded or missed.
    Team   Points to cancel  Points cancelled  Shots owed
    Hawks  0                 0                 0
    Owls   0                 2                 0

    """
  with_game(final, () => {
    input = "charge F3 Lee\ny\npoints\ncancel F6\nn\ncancel f6\ny\nstatus\npoints\n"
    expect run_command("game", input: input) == CommandResult { stdout: opening + printed }
    expect read_file("game")
      == final.replace("F3 Novak", "F3 Lee").replace("F6 Moss made", "F6 Moss made cancelled")
  })
}

test "cancelling keeps the free throws that stand, and those of other fouls" with scenarios {
  text = """
    home Hawks Diaz Novak Tran
    away Owls Lee Kim Moss
    period 1
    9:00 foul F1 Diaz shooting2
    9:00 free-throw F1 Novak made
    9:00 free-throw F1 Lee missed
    9:00 free-throw F1 Lee made
    9:00 free-throw F1 Lee made
    9:00 free-throw F1 Lee missed
    8:00 foul F2 Kim personal
    8:00 free-throw F2 Tran made
    """
  printed = """
    Period  Team   Fouls  In the bonus
    1       Hawks  1      no
    1       Owls   1      no
    Free throws: 4 wrongly awarded, 0 wrongly missed
      F1  P1 9:00  wrongly awarded  Novak (Hawks), scored
      F1  P1 9:00  wrongly awarded  Lee (Owls), scored
      F1  P1 9:00  wrongly awarded  Lee (Owls), didn't score
      F2  P1 8:00  wrongly awarded  Tran (Hawks), scored
    Team   Points to cancel  Points cancelled  Shots owed
    Hawks  2                 0                 0
    Owls   1                 0                 0
    F1 at P1 9:00: cancel 3 free throws
    Free throws: 1 wrongly awarded, 0 wrongly missed
      F2  P1 8:00  wrongly awarded  Tran (Hawks), scored  (as before)
    No longer wrong:
      F1  P1 9:00  wrongly awarded  Novak (Hawks), scored
      F1  P1 9:00  wrongly awarded  Lee (Owls), scored
      F1  P1 9:00  wrongly awarded  Lee (Owls), didn't score
    Score change: Hawks -1, Owls -1
    Commit this amendment? [y/N]
    Committed.
    Foul  Time     Player        Kind       Team foul  Due  Shot
    F1    P1 9:00  Diaz (Hawks)  shooting2  1          2    2
    F2    P1 8:00  Kim (Owls)    personal   1          0    1
    Team   Points to cancel  Points cancelled  Shots owed
    Hawks  1                 1                 0
    Owls   0                 1                 0

    """
  with_game(text, () => {
    input = "points\ncancel F1\ny\nfouls\npoints\n"
    expect run_command("game", input: input) == CommandResult { stdout: printed }
    expect read_file("game") == text
      .replace("Novak made", "Novak made cancelled")
      .replace(
        "made\n9:00 free-throw F1 Lee missed",
        "made cancelled\n9:00 free-throw F1 Lee missed cancelled",
      )
  })
}

test "cancelled free throws that turn out to be due are missed until they're reinstated"
    with scenarios {
  text = """
    home Hawks Diaz Novak Tran
    away Owls Lee Kim Moss
    period 1
    9:00 foul F1 Diaz shooting2 void
    9:00 free-throw F1 Lee made cancelled
    9:00 free-throw F1 Lee missed cancelled

    """
  printed = """
    Period  Team   Fouls  In the bonus
    1       Hawks  0      no
    1       Owls   0      no
    No free throw was wrongly awarded or missed.
    F1 at P1 9:00: Diaz (Hawks), shooting2, void -> Diaz (Hawks), shooting2
    Period  Team   Fouls   In the bonus
    1       Hawks  0 -> 1  no
    1       Owls   0       no
    Free throws: 0 wrongly awarded, 2 wrongly missed
      F1  P1 9:00  wrongly missed  Owls, shot 1  (new)
      F1  P1 9:00  wrongly missed  Owls, shot 2  (new)
    Commit this amendment? [y/N]
    Committed.
    Team   Points to cancel  Points cancelled  Shots owed
    Hawks  0                 0                 0
    Owls   0                 1                 2
    F1 at P1 9:00: reinstate 2 free throws
    No free throw was wrongly awarded or missed.
    No longer wrong:
      F1  P1 9:00  wrongly missed  Owls, shot 1
      F1  P1 9:00  wrongly missed  Owls, shot 2
    Score change: Hawks 0, Owls +1
    Commit this amendment? [y/N]
    Committed.
    Foul  Time     Player        Kind       Team foul  Due  Shot
    F1    P1 9:00  Diaz (Hawks)  shooting2  1          2    2
    Team   Points to cancel  Points cancelled  Shots owed
    Hawks  0                 0                 0
    Owls   0                 0                 0

    """
  with_game(text, () => {
    input = "restore F1\ny\npoints\nreinstate F1\ny\nfouls\npoints\n"
    expect run_command("game", input: input) == CommandResult { stdout: printed }
    expect read_file("game") == text.replace(" void", "").replace(" cancelled", "")
  })
}

test "a cancelled free throw is still an appearance, and can be reinstated though it's wrong"
    with scenarios {
  text = """
    home Hawks Diaz Novak Tran
    away Owls Lee Kim Moss
    player-foul-limit 2
    period 1
    9:00 foul F1 Lee personal
    8:00 foul F2 Kim personal
    7:00 foul F3 Diaz personal
    7:00 free-throw F3 Lee made cancelled

    """
  printed = """
    Period  Team   Fouls  In the bonus
    1       Hawks  1      no
    1       Owls   2      no
    No free throw was wrongly awarded or missed.
    Refused. The amendment would contradict other events:
      Lee (Owls) fouls out at P1 8:00 (line 6), yet appears at P1 7:00 (line 8)
    F3 at P1 7:00: reinstate 1 free throw
    Free throws: 1 wrongly awarded, 0 wrongly missed
      F3  P1 7:00  wrongly awarded  Lee (Owls), scored  (new)
    Score change: Hawks 0, Owls +1
    Commit this amendment? [y/N]
    Not committed.
    Team   Points to cancel  Points cancelled  Shots owed
    Hawks  0                 0                 0
    Owls   0                 1                 0

    """
  with_game(text, () => {
    input = "charge F2 Lee\nreinstate F3\nn\npoints\n"
    expect run_command("game", input: input) == CommandResult { exit_code: 1, stdout: printed }
    expect read_file("game") == text
  })
}

test "missed free throws are shot late, one at a time, until none is owed" with scenarios {
  text = """
    home Hawks Diaz Novak Tran
    away Owls Lee Kim Moss
    team-foul-limit 1
    period 1
    9:00 foul F1 Diaz personal
    8:00 foul F2 Lee personal
    7:30 play Kim layup

    """
  printed = """
    Period  Team   Fouls  In the bonus
    1       Hawks  1      after F2 at 8:00
    1       Owls   1      after F1 at 9:00
    No free throw was wrongly awarded or missed.
    F2 at P1 8:00: Lee (Owls), personal -> Novak (Hawks), personal
    Period  Team   Fouls   In the bonus
    1       Hawks  1 -> 2  after F2 at 8:00 -> no
    1       Owls   1 -> 0  after F1 at 9:00
    Free throws: 0 wrongly awarded, 2 wrongly missed
      F2  P1 8:00  wrongly missed  Owls, shot 1  (new)
      F2  P1 8:00  wrongly missed  Owls, shot 2  (new)
    Commit this amendment? [y/N]
    Committed.
    Team   Points to cancel  Points cancelled  Shots owed
    Hawks  0                 0                 0
    Owls   0                 0                 2
    F2 at P1 8:00: shoot at P1 7:30, Kim (Owls), scored
    Free throws: 0 wrongly awarded, 1 wrongly missed
      F2  P1 8:00  wrongly missed  Owls, shot 2  (as before)
    No longer wrong:
      F2  P1 8:00  wrongly missed  Owls, shot 1
    Score change: Hawks 0, Owls +1
    Commit this amendment? [y/N]
    Committed.
    F2 at P1 8:00: shoot at P1 7:30, Kim (Owls), didn't score
    No free throw was wrongly awarded or missed.
    No longer wrong:
      F2  P1 8:00  wrongly missed  Owls, shot 2
    Score change: Hawks 0, Owls 0
    Commit this amendment? [y/N]
    Committed.
    F2 has no wrongly missed free throw.
    Foul  Time     Player         Kind      Team foul  Due  Shot
    F1    P1 9:00  Diaz (Hawks)   personal  1          0    0
    F2    P1 8:00  Novak (Hawks)  personal  2          2    2
    Team   Points to cancel  Points cancelled  Shots owed
    Hawks  0                 0                 0
    Owls   0                 0                 0

    """
  with_game(text, () => {
    input = "charge F2 Novak\ny\npoints\nshoot F2 kim made 7:30\ny\nshoot F2 Kim missed 7:30\ny\nshoot F2 Kim made 7:30\nfouls\npoints\n"
    expect run_command("game", input: input) == CommandResult { exit_code: 1, stdout: printed }
    expect read_file("game")
      == text.replace("F2 Lee", "F2 Novak")
        + "7:30 free-throw F2 Kim made\n7:30 free-throw F2 Kim missed\n"
  })
}

test "reinstating makes a late free throw wrong, and a new session can cancel that" with scenarios {
  text = """
    home Hawks Diaz Novak Tran
    away Owls Lee Kim Moss
    period 1
    0:02 foul F1 Lee and-one
    0:02 free-throw F1 Diaz missed cancelled
    period 2
    # The officials met at the break.
    """
  first = """
    Period  Team   Fouls  In the bonus
    1       Hawks  0      no
    1       Owls   1      no
    2       Hawks  0      no
    2       Owls   0      no
    Free throws: 0 wrongly awarded, 1 wrongly missed
      F1  P1 0:02  wrongly missed  Hawks, shot 1
    F1 at P1 0:02: shoot at P2 10:00, Diaz (Hawks), scored
    No free throw was wrongly awarded or missed.
    No longer wrong:
      F1  P1 0:02  wrongly missed  Hawks, shot 1
    Score change: Hawks +1, Owls 0
    Commit this amendment? [y/N]
    Committed.
    F1 at P1 0:02: reinstate 1 free throw
    Free throws: 1 wrongly awarded, 0 wrongly missed
      F1  P2 10:00  wrongly awarded  Diaz (Hawks), scored  (new)
    Score change: Hawks 0, Owls 0
    Commit this amendment? [y/N]
    Committed.

    """
  second = """
    Period  Team   Fouls  In the bonus
    1       Hawks  0      no
    1       Owls   1      no
    2       Hawks  0      no
    2       Owls   0      no
    Free throws: 1 wrongly awarded, 0 wrongly missed
      F1  P2 10:00  wrongly awarded  Diaz (Hawks), scored
    F1 at P1 0:02: cancel 1 free throw
    No free throw was wrongly awarded or missed.
    No longer wrong:
      F1  P2 10:00  wrongly awarded  Diaz (Hawks), scored
    Score change: Hawks -1, Owls 0
    Commit this amendment? [y/N]
    Committed.
    Foul  Time     Player      Kind     Team foul  Due  Shot
    F1    P1 0:02  Lee (Owls)  and-one  1          1    1
    Team   Points to cancel  Points cancelled  Shots owed
    Hawks  0                 1                 0
    Owls   0                 0                 0

    """
  with_game(text.replace("\n", "\r\n"), () => {
    expect run_command("game", input: "shoot F1 Diaz made 10:00\ny\nreinstate F1\ny\n")
      == CommandResult { stdout: first }
    expect run_command("game", input: "cancel F1\ny\nfouls\npoints\n")
      == CommandResult { stdout: second }

    saved = text.replace(" cancelled", "") + "\n10:00 free-throw F1 Diaz made cancelled\n"
    expect read_file("game") == saved.replace("\n", "\r\n")
  })
}

test "a remedy that fails shows the first reason, asks nothing and changes nothing" with scenarios {
  text = """
    home Hawks Diaz Novak Tran
    away Owls Lee Kim Moss
    player-foul-limit 1
    period 1
    9:00 foul F1 Lee shooting2
    8:00 foul F2 Diaz personal
    0:03.4 play Kim three

    """
  printed = """
    Period  Team   Fouls  In the bonus
    1       Hawks  1      no
    1       Owls   1      no
    Free throws: 0 wrongly awarded, 2 wrongly missed
      F1  P1 9:00  wrongly missed  Hawks, shot 1
      F1  P1 9:00  wrongly missed  Hawks, shot 2
    Usage: cancel FOUL
    Usage: shoot FOUL PLAYER made|missed TIME
    Usage: shoot FOUL PLAYER made|missed TIME
    No foul is called F9. Try fouls.
    Neither team has a player called Zed.
    F1 has no wrongly awarded free throw.
    F1 has no cancelled free throw.
    F2 has no wrongly missed free throw.
    The free throw is due to Hawks.
    The clock is already at P1 0:03.4.
    Refused. The amendment would contradict other events:
      Diaz (Hawks) fouls out at P1 8:00 (line 6), yet appears at P1 0:03.4 (line 8)
    Team   Points to cancel  Points cancelled  Shots owed
    Hawks  0                 0                 2
    Owls   0                 0                 0

    """
  with_game(text, () => {
    input = "cancel\nshoot F9 Novak made 0:60\nshoot F1 Novak scored 0:03\nshoot F9 Zed made 0:03\nshoot F2 Zed made 0:03\ncancel f1\nreinstate F1\nshoot F2 Novak made 9:00\nshoot F1 Kim made 9:00\nshoot F1 Diaz made 0:03.5\nshoot F1 Diaz made 0:03.4\npoints\n"
    expect run_command("game", input: input) == CommandResult { exit_code: 1, stdout: printed }
    expect read_file("game") == text
  })
}
