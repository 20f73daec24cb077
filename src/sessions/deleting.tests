// Deleting a foul.
import server/scenarios { CommandResult, read_file, run_command }
import ../games { final, short_game }
import ./helpers { with_game }

test "a deleted foul's line is gone from the file, and the others stay" with scenarios {
  with_game(final, () => {
    expect run_command("game", input: "delete F3\ny\n").stdout.ends_with("Committed.\n")
    expect read_file("game") == final.replace("7:12 foul F3 Novak personal\n", "")
  })
}

test "a foul that has a free throw isn't deleted, even if it's void and that's cancelled or late"
    with scenarios {
  (shots, count) = each(
    ("9:00 free-throw F1 Lee made", "1 recorded free throw"),
    ("9:00 free-throw F1 Lee made cancelled", "1 recorded free throw"),
    ("period 2\n9:00 free-throw f1 Lee missed", "1 recorded free throw"),
    (
      "9:00 free-throw F1 Lee made\n9:00 free-throw F1 Lee made cancelled",
      "2 recorded free throws",
    ),
  )
  text = short_game(["9:00 foul F1 Diaz and-one{each("", " void")}", shots])
  with_game(text, () => {
    status = run_command("game").stdout
    expect run_command("game", input: "delete f1\nstatus\n") == CommandResult {
      exit_code: 1,
      stdout: "{status}F1 can't be deleted, because it has {count}.\n{status}",
    }

    expect read_file("game") == text
  })
}

test "a foul that was typed twice is deleted, and the other keeps its free throws" with scenarios {
  text = """
    home Hawks Diaz Okafor Novak Reyes
    away Owls Lee Kim Moss Park
    period 1
    9:41 foul F1 Diaz personal
    8:15 foul F2 Okafor shooting2
    8:15 foul F3 Okafor shooting2
    8:15 free-throw F2 Kim made
    8:15 free-throw F2 Kim missed
    7:12 foul F4 Novak personal
    5:48 foul F5 Reyes personal

    """
  printed = """
    Period  Team   Fouls  In the bonus
    1       Hawks  5      no
    1       Owls   0      after F4 at 7:12
    Free throws: 0 wrongly awarded, 4 wrongly missed
      F3  P1 8:15  wrongly missed  Owls, shot 1
      F3  P1 8:15  wrongly missed  Owls, shot 2
      F5  P1 5:48  wrongly missed  Owls, shot 1
      F5  P1 5:48  wrongly missed  Owls, shot 2
    F3 at P1 8:15: delete Okafor (Hawks), shooting2
    Period  Team   Fouls   In the bonus
    1       Hawks  5 -> 4  no
    1       Owls   0       after F4 at 7:12 -> after F5 at 5:48
    No free throw was wrongly awarded or missed.
    No longer wrong:
      F3  P1 8:15  wrongly missed  Owls, shot 1
      F3  P1 8:15  wrongly missed  Owls, shot 2
      F5  P1 5:48  wrongly missed  Owls, shot 1
      F5  P1 5:48  wrongly missed  Owls, shot 2
    Commit this amendment? [y/N]
    Committed.
    Period  Team   Fouls  In the bonus
    1       Hawks  4      no
    1       Owls   0      after F5 at 5:48
    No free throw was wrongly awarded or missed.
    Foul  Time     Player          Kind       Team foul  Due  Shot
    F1    P1 9:41  Diaz (Hawks)    personal   1          0    0
    F2    P1 8:15  Okafor (Hawks)  shooting2  2          2    2
    F4    P1 7:12  Novak (Hawks)   personal   3          0    0
    F5    P1 5:48  Reyes (Hawks)   personal   4          0    0

    """
  with_game(text, () => {
    expect run_command("game", input: "delete F3\ny\nstatus\nfouls\n")
      == CommandResult { stdout: printed }
    expect read_file("game") == text.replace("8:15 foul F3 Okafor shooting2\n", "")
  })
}

test "the lines below a deleted foul can still be amended, and a new session reads them"
    with scenarios {
  text = """
    home Hawks Diaz Okafor Novak Reyes
    away Owls Lee Kim Moss Park
    team-foul-limit 2
    period 1
    9:41 foul F1 Diaz personal
    9:41 foul F2 Diaz personal
    # the table was busy here
    7:12 foul F3 Novak personal
    7:12 free-throw F3 Moss made
    7:12 free-throw F3 Moss missed
    period 2
    9:20 foul F4 Kim and-one
    8:00 foul F5 Lee offensive
    8:00 free-throw F5 Reyes made

    """
  printed = """
    Period  Team   Fouls  In the bonus
    1       Hawks  3      no
    1       Owls   0      after F2 at 9:41
    2       Hawks  0      after F5 at 8:00
    2       Owls   2      no
    Free throws: 1 wrongly awarded, 1 wrongly missed
      F4  P2 9:20  wrongly missed   Hawks, shot 1
      F5  P2 8:00  wrongly awarded  Reyes (Hawks), scored
    F2 at P1 9:41: delete Diaz (Hawks), personal
    Period  Team   Fouls   In the bonus
    1       Hawks  3 -> 2  no
    1       Owls   0       after F2 at 9:41 -> after F3 at 7:12
    Free throws: 3 wrongly awarded, 1 wrongly missed
      F3  P1 7:12  wrongly awarded  Moss (Owls), scored        (new)
      F3  P1 7:12  wrongly awarded  Moss (Owls), didn't score  (new)
      F4  P2 9:20  wrongly missed   Hawks, shot 1              (as before)
      F5  P2 8:00  wrongly awarded  Reyes (Hawks), scored      (as before)
    Commit this amendment? [y/N]
    Committed.
    F3 at P1 7:12: cancel 2 free throws
    Free throws: 1 wrongly awarded, 1 wrongly missed
      F4  P2 9:20  wrongly missed   Hawks, shot 1          (as before)
      F5  P2 8:00  wrongly awarded  Reyes (Hawks), scored  (as before)
    No longer wrong:
      F3  P1 7:12  wrongly awarded  Moss (Owls), scored
      F3  P1 7:12  wrongly awarded  Moss (Owls), didn't score
    Score change: Hawks 0, Owls -1
    Commit this amendment? [y/N]
    Committed.
    F5 at P2 8:00: Lee (Owls), offensive -> Lee (Owls), technical
    Period  Team   Fouls  In the bonus
    2       Hawks  0      after F5 at 8:00
    2       Owls   2      no
    Free throws: 0 wrongly awarded, 1 wrongly missed
      F4  P2 9:20  wrongly missed  Hawks, shot 1  (as before)
    No longer wrong:
      F5  P2 8:00  wrongly awarded  Reyes (Hawks), scored
    Commit this amendment? [y/N]
    Committed.
    F4 at P2 9:20: shoot at P2 7:30, Okafor (Hawks), scored
    No free throw was wrongly awarded or missed.
    No longer wrong:
      F4  P2 9:20  wrongly missed  Hawks, shot 1
    Score change: Hawks +1, Owls 0
    Commit this amendment? [y/N]
    Committed.

    """
  next_time = """
    Period  Team   Fouls  In the bonus
    1       Hawks  2      no
    1       Owls   0      after F3 at 7:12
    2       Hawks  0      after F5 at 8:00
    2       Owls   2      no
    No free throw was wrongly awarded or missed.
    Foul  Time     Player         Kind       Team foul  Due  Shot
    F1    P1 9:41  Diaz (Hawks)   personal   1          0    0
    F3    P1 7:12  Novak (Hawks)  personal   2          0    0
    F4    P2 9:20  Kim (Owls)     and-one    1          1    1
    F5    P2 8:00  Lee (Owls)     technical  2          1    1
    Team   Points to cancel  Points cancelled  Shots owed
    Hawks  0                 0                 0
    Owls   0                 1                 0

    """
  with_game(text, () => {
    expect run_command(
      "game",
      input: "delete F2\ny\ncancel F3\ny\nkind F5 technical\ny\nshoot F4 Okafor made 7:30\ny\n",
    ) == CommandResult { stdout: printed }
    expect run_command("game", input: "fouls\npoints\n") == CommandResult { stdout: next_time }
    expect read_file("game")
      == text
          .replace("9:41 foul F2 Diaz personal\n", "")
          .replace("Moss made", "Moss made cancelled")
          .replace("Moss missed", "Moss missed cancelled")
          .replace("offensive", "technical")
        + "7:30 free-throw F4 Okafor made\n"
  })
}

test "a deletion is declined and then confirmed, and the label is then unknown" with scenarios {
  text = """
    home Hawks Diaz Okafor Novak Reyes
    away Owls Lee Kim Moss Park
    period 1
    9:41 foul F1 Diaz personal
    7:12 foul F2 Novak personal
    6:30 foul F3 Lee offensive

    """
  printed = """
    Period  Team   Fouls  In the bonus
    1       Hawks  2      no
    1       Owls   1      no
    No free throw was wrongly awarded or missed.
    F2 at P1 7:12: delete Novak (Hawks), personal
    Period  Team   Fouls   In the bonus
    1       Hawks  2 -> 1  no
    1       Owls   1       no
    No free throw was wrongly awarded or missed.
    Commit this amendment? [y/N]
    Not committed.
    Foul  Time     Player         Kind       Team foul  Due  Shot
    F1    P1 9:41  Diaz (Hawks)   personal   1          0    0
    F2    P1 7:12  Novak (Hawks)  personal   2          0    0
    F3    P1 6:30  Lee (Owls)     offensive  1          0    0
    F2 at P1 7:12: delete Novak (Hawks), personal
    Period  Team   Fouls   In the bonus
    1       Hawks  2 -> 1  no
    1       Owls   1       no
    No free throw was wrongly awarded or missed.
    Commit this amendment? [y/N]
    Committed.
    No foul is called F2. Try fouls.
    No foul is called F2. Try fouls.
    Foul  Time     Player        Kind       Team foul  Due  Shot
    F1    P1 9:41  Diaz (Hawks)  personal   1          0    0
    F3    P1 6:30  Lee (Owls)    offensive  1          0    0

    """
  with_game(text, () => {
    expect run_command(
      "game",
      input: "delete F2\nn\nfouls\nDELETE f2\ny\nrestore F2\ndelete F2\nfouls\n",
    ) == CommandResult { exit_code: 1, stdout: printed }
    expect read_file("game") == text.replace("7:12 foul F2 Novak personal\n", "")
  })
}

test "a void foul is deleted, with nothing changed in its preview" with scenarios {
  text = """
    home Hawks Diaz Okafor Novak Reyes
    away Owls Lee Kim Moss Park
    period 1
    9:41 foul F1 Diaz personal
    6:30 foul F2 Lee personal void
    5:00 foul F3 Kim technical

    """
  printed = """
    Period  Team   Fouls  In the bonus
    1       Hawks  1      no
    1       Owls   1      no
    Free throws: 0 wrongly awarded, 1 wrongly missed
      F3  P1 5:00  wrongly missed  Hawks, shot 1
    F2 at P1 6:30: delete Lee (Owls), personal, void
    Period  Team   Fouls  In the bonus
    1       Hawks  1      no
    1       Owls   1      no
    Free throws: 0 wrongly awarded, 1 wrongly missed
      F3  P1 5:00  wrongly missed  Hawks, shot 1  (as before)
    Commit this amendment? [y/N]
    Committed.
    Foul  Time     Player        Kind       Team foul  Due  Shot
    F1    P1 9:41  Diaz (Hawks)  personal   1          0    0
    F3    P1 5:00  Kim (Owls)    technical  1          1    0

    """
  with_game(text, () => {
    expect run_command("game", input: "delete F2\ny\nfouls\n") == CommandResult { stdout: printed }
    expect read_file("game") == text.replace("6:30 foul F2 Lee personal void\n", "")
  })
}

test "a deletion changes who fouls out, and later messages have the new line numbers"
    with scenarios {
  text = """
    home Hawks Diaz Okafor Novak Reyes
    away Owls Lee Kim Moss Park
    player-foul-limit 2
    period 1
    9:00 foul F1 Diaz personal
    9:00 foul F2 Diaz personal
    8:00 play Diaz layup
    7:00 foul F3 Lee personal
    6:00 foul F4 Lee personal
    5:00 play Lee layup

    """
  printed = """
    Period  Team   Fouls  In the bonus
    1       Hawks  2      no
    1       Owls   2      no
    No free throw was wrongly awarded or missed.
    Contradiction: Diaz (Hawks) fouls out at P1 9:00 (line 6), yet appears at P1 8:00 (line 7)
    Contradiction: Lee (Owls) fouls out at P1 6:00 (line 9), yet appears at P1 5:00 (line 10)
    F2 at P1 9:00: delete Diaz (Hawks), personal
    Period  Team   Fouls   In the bonus
    1       Hawks  2 -> 1  no
    1       Owls   2       no
    No free throw was wrongly awarded or missed.
    Diaz (Hawks) no longer fouls out.
    Commit this amendment? [y/N]
    Committed.
    Period  Team   Fouls  In the bonus
    1       Hawks  1      no
    1       Owls   2      no
    No free throw was wrongly awarded or missed.
    Contradiction: Lee (Owls) fouls out at P1 6:00 (line 8), yet appears at P1 5:00 (line 9)

    """
  with_game(text, () => {
    expect run_command("game", input: "delete F2\ny\nstatus\n") == CommandResult { stdout: printed }
    expect read_file("game") == text.replace("9:00 foul F2 Diaz personal\n", "")
  })
}

test "deleting every foul keeps the periods, and the other lines' endings" with scenarios {
  text = """
    home Hawks Diaz Okafor Novak Reyes
    away Owls Lee Kim Moss Park
    period 1
    9:41 foul F1 Diaz personal
    period 2
    9:20 foul F2 Kim personal
    """
  printed = """
    Period  Team   Fouls  In the bonus
    1       Hawks  1      no
    1       Owls   0      no
    2       Hawks  0      no
    2       Owls   1      no
    No free throw was wrongly awarded or missed.
    F2 at P2 9:20: delete Kim (Owls), personal
    Period  Team   Fouls   In the bonus
    2       Hawks  0       no
    2       Owls   1 -> 0  no
    No free throw was wrongly awarded or missed.
    Commit this amendment? [y/N]
    Committed.
    F1 at P1 9:41: delete Diaz (Hawks), personal
    Period  Team   Fouls   In the bonus
    1       Hawks  1 -> 0  no
    1       Owls   0       no
    No free throw was wrongly awarded or missed.
    Commit this amendment? [y/N]
    Committed.
    Period  Team   Fouls  In the bonus
    1       Hawks  0      no
    1       Owls   0      no
    2       Hawks  0      no
    2       Owls   0      no
    No free throw was wrongly awarded or missed.
    No fouls.

    """
  with_game(text.replace("\n", "\r\n"), () => {
    expect run_command("game", input: "delete F2\ny\ndelete F1\ny\nstatus\nfouls\n")
      == CommandResult { stdout: printed }
    expect read_file("game")
      == "home Hawks Diaz Okafor Novak Reyes\r\naway Owls Lee Kim Moss Park\r\nperiod 1\r\nperiod 2\r\n"
  })
}

test "a delete that's mistyped or unanswered changes nothing" with scenarios {
  text = """
    home Hawks Diaz Okafor Novak Reyes
    away Owls Lee Kim Moss Park
    period 1
    9:41 foul F1 Diaz personal

    """
  printed = """
    Period  Team   Fouls  In the bonus
    1       Hawks  1      no
    1       Owls   0      no
    No free throw was wrongly awarded or missed.
    Usage: delete FOUL
    Usage: delete FOUL
    No foul is called F9. Try fouls.
    F1 at P1 9:41: delete Diaz (Hawks), personal
    Period  Team   Fouls   In the bonus
    1       Hawks  1 -> 0  no
    1       Owls   0       no
    No free throw was wrongly awarded or missed.
    Commit this amendment? [y/N]
    Not committed.

    """
  with_game(text, () => {
    expect run_command("game", input: "delete\ndelete F1 F1\ndelete F9\ndelete F1\n")
      == CommandResult { exit_code: 1, stdout: printed }
    expect read_file("game") == text
  })
}
