// Answering the question from a pipe.
import server/scenarios { CommandResult, read_file, run_command }
import ../games { final, low_limit_heading }
import ./helpers { opening, with_game }

// The Hawks' third foul is in the bonus, and has its two free throws.
const three_fouls: Str = """
  9:30 foul F1 Diaz personal
  9:00 foul F2 Novak personal
  8:00 foul F3 Tran personal
  8:00 free-throw F3 Lee made
  8:00 free-throw F3 Lee missed

  """

test "without a yes, nothing changes" with scenarios {
  with_game(final, () => {
    (answer, said) = each(
      ("n", "Not committed."),
      ("", "Not committed."),
      ("yep", "Not committed, because \"yep\" isn't y or n. That line wasn't run."),
      ("void F1", "Not committed, because \"void F1\" isn't y or n. That line wasn't run."),
      ("\tVoid  F1 \r", "Not committed, because \"Void  F1\" isn't y or n. That line wasn't run."),
    )
    expect run_command("game", input: "void F3\n{answer}\nstatus\n").stdout
      .ends_with("{said}\n{opening}")
    expect run_command("game", input: "void F3\n").stdout.ends_with("Not committed.\n")
    expect read_file("game") == final
  })
}

test "n, no, a blank line and the input's end are a plain no" with scenarios {
  text = low_limit_heading + three_fouls
  printed = """
    Period  Team   Fouls  In the bonus
    1       Hawks  3      no
    1       Owls   0      after F2 at 9:00
    No free throw was wrongly awarded or missed.
    F1 at P1 9:30: Diaz (Hawks), personal -> Diaz (Hawks), personal, void
    Period  Team   Fouls   In the bonus
    1       Hawks  3 -> 2  no
    1       Owls   0       after F2 at 9:00 -> after F3 at 8:00
    Free throws: 2 wrongly awarded, 0 wrongly missed
      F3  P1 8:00  wrongly awarded  Lee (Owls), scored        (new)
      F3  P1 8:00  wrongly awarded  Lee (Owls), didn't score  (new)
    Commit this amendment? [y/N]
    Not committed.
    F1 at P1 9:30: Diaz (Hawks), personal -> Diaz (Hawks), personal, void
    Period  Team   Fouls   In the bonus
    1       Hawks  3 -> 2  no
    1       Owls   0       after F2 at 9:00 -> after F3 at 8:00
    Free throws: 2 wrongly awarded, 0 wrongly missed
      F3  P1 8:00  wrongly awarded  Lee (Owls), scored        (new)
      F3  P1 8:00  wrongly awarded  Lee (Owls), didn't score  (new)
    Commit this amendment? [y/N]
    Not committed.
    F1 at P1 9:30: delete Diaz (Hawks), personal
    Period  Team   Fouls   In the bonus
    1       Hawks  3 -> 2  no
    1       Owls   0       after F2 at 9:00 -> after F3 at 8:00
    Free throws: 2 wrongly awarded, 0 wrongly missed
      F3  P1 8:00  wrongly awarded  Lee (Owls), scored        (new)
      F3  P1 8:00  wrongly awarded  Lee (Owls), didn't score  (new)
    Commit this amendment? [y/N]
    Not committed.
    F1 at P1 9:30: Diaz (Hawks), personal -> Diaz (Hawks), personal, void
    Period  Team   Fouls   In the bonus
    1       Hawks  3 -> 2  no
    1       Owls   0       after F2 at 9:00 -> after F3 at 8:00
    Free throws: 2 wrongly awarded, 0 wrongly missed
      F3  P1 8:00  wrongly awarded  Lee (Owls), scored        (new)
      F3  P1 8:00  wrongly awarded  Lee (Owls), didn't score  (new)
    Commit this amendment? [y/N]
    Committed.
    F3 at P1 8:00: cancel 2 free throws
    No free throw was wrongly awarded or missed.
    No longer wrong:
      F3  P1 8:00  wrongly awarded  Lee (Owls), scored
      F3  P1 8:00  wrongly awarded  Lee (Owls), didn't score
    Score change: Hawks 0, Owls -1
    Commit this amendment? [y/N]
    Not committed.

    """
  with_game(text, () => {
    input = "void F1\n No \nvoid F1\n\ndelete F1\nN\nvoid F1\nYES\ncancel F3\n"
    expect run_command("game", input: input) == CommandResult { stdout: printed }
    expect read_file("game") == text.replace("F1 Diaz personal", "F1 Diaz personal void")
  })
}

test "a piped command that comes where an answer is due is reported, and isn't run" with scenarios {
  text = low_limit_heading + three_fouls
  printed = """
    Period  Team   Fouls  In the bonus
    1       Hawks  3      no
    1       Owls   0      after F2 at 9:00
    No free throw was wrongly awarded or missed.
    F1 at P1 9:30: Diaz (Hawks), personal -> Diaz (Hawks), personal, void
    Period  Team   Fouls   In the bonus
    1       Hawks  3 -> 2  no
    1       Owls   0       after F2 at 9:00 -> after F3 at 8:00
    Free throws: 2 wrongly awarded, 0 wrongly missed
      F3  P1 8:00  wrongly awarded  Lee (Owls), scored        (new)
      F3  P1 8:00  wrongly awarded  Lee (Owls), didn't score  (new)
    Commit this amendment? [y/N]
    Not committed, because "void F2" isn't y or n. That line wasn't run.
    Foul  Time     Player         Kind      Team foul  Due  Shot
    F1    P1 9:30  Diaz (Hawks)   personal  1          0    0
    F2    P1 9:00  Novak (Hawks)  personal  2          0    0
    F3    P1 8:00  Tran (Hawks)   personal  3          2    2

    """
  with_game(text, () => {
    input = "void F1\nvoid F2\nfouls\n"
    expect run_command("game", input: input) == CommandResult { exit_code: 1, stdout: printed }
    expect read_file("game") == text
  })
}

test "every question reports an answer that isn't y or n, and the console goes on" with scenarios {
  text = low_limit_heading + three_fouls + "7:00 foul F4 Lee and-one\n"
  printed = """
    Period  Team   Fouls  In the bonus
    1       Hawks  3      no
    1       Owls   1      after F2 at 9:00
    Free throws: 0 wrongly awarded, 1 wrongly missed
      F4  P1 7:00  wrongly missed  Hawks, shot 1
    F1 at P1 9:30: delete Diaz (Hawks), personal
    Period  Team   Fouls   In the bonus
    1       Hawks  3 -> 2  no
    1       Owls   1       after F2 at 9:00 -> after F3 at 8:00
    Free throws: 2 wrongly awarded, 1 wrongly missed
      F3  P1 8:00  wrongly awarded  Lee (Owls), scored        (new)
      F3  P1 8:00  wrongly awarded  Lee (Owls), didn't score  (new)
      F4  P1 7:00  wrongly missed   Hawks, shot 1             (as before)
    Commit this amendment? [y/N]
    Not committed, because "yep" isn't y or n. That line wasn't run.
    F4 at P1 7:00: shoot at P1 7:00, Diaz (Hawks), scored
    No free throw was wrongly awarded or missed.
    No longer wrong:
      F4  P1 7:00  wrongly missed  Hawks, shot 1
    Score change: Hawks +1, Owls 0
    Commit this amendment? [y/N]
    Not committed, because "quit" isn't y or n. That line wasn't run.
    F1 at P1 9:30: Diaz (Hawks), personal -> Diaz (Hawks), personal, void
    Period  Team   Fouls   In the bonus
    1       Hawks  3 -> 2  no
    1       Owls   1       after F2 at 9:00 -> after F3 at 8:00
    Free throws: 2 wrongly awarded, 1 wrongly missed
      F3  P1 8:00  wrongly awarded  Lee (Owls), scored        (new)
      F3  P1 8:00  wrongly awarded  Lee (Owls), didn't score  (new)
      F4  P1 7:00  wrongly missed   Hawks, shot 1             (as before)
    Commit this amendment? [y/N]
    Committed.
    F3 at P1 8:00: cancel 2 free throws
    Free throws: 0 wrongly awarded, 1 wrongly missed
      F4  P1 7:00  wrongly missed  Hawks, shot 1  (as before)
    No longer wrong:
      F3  P1 8:00  wrongly awarded  Lee (Owls), scored
      F3  P1 8:00  wrongly awarded  Lee (Owls), didn't score
    Score change: Hawks 0, Owls -1
    Commit this amendment? [y/N]
    Not committed, because "points" isn't y or n. That line wasn't run.
    Team   Points to cancel  Points cancelled  Shots owed
    Hawks  0                 0                 1
    Owls   1                 0                 0

    """
  with_game(text, () => {
    input =
      "delete F1\n  yep \nshoot F4 Diaz made 7:00\nquit\nvoid F1\ny\ncancel F3\npoints\npoints\n"
    expect run_command("game", input: input) == CommandResult { exit_code: 1, stdout: printed }
    expect read_file("game") == text.replace("F1 Diaz personal", "F1 Diaz personal void")
  })
}
