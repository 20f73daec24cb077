// Which game files load, at the start and when something else changes them during a session.
import server/scenarios { CommandResult, read_file, run_command, start_command, write_file }
import ../games { final, low_limit_heading, short_game, three_wrongs }
import ./helpers { enter, quiet_status, with_game }

test "a game that can't be loaded exits with 2" with scenarios {
  with_game("home Hawks Diaz\naway Owls Diaz", () => {
    expect run_command("game") == CommandResult {
      exit_code: 2,
      stderr: "fouls: line 2: there are two players called Diaz\n",
    }

    expect run_command("x")
      == CommandResult { exit_code: 2, stderr: "fouls: \"x\": no such file or folder\n" }
    expect run_command("").exit_code == 2
  })
}

test "a free throw that's above its foul stops the game from loading" with scenarios {
  text = """
    home Hawks Diaz Novak Tran Coach
    away Owls Lee Kim Moss
    period 1
    # F1 is typed below its free throw.
    9:00 free-throw F1 Lee made
    9:00 foul F1 Diaz and-one
    9:30 play Lee layup

    """
  with_game(text, () => {
    expect run_command("game", input: "status\n")
      == CommandResult { exit_code: 2, stderr: "fouls: line 5: no earlier foul is called F1\n" }
  })
}

test "a remark on a team's line stops the game from loading" with scenarios {
  text = """
    home Hawks Diaz Novak # Shah is hurt
    away Owls Lee Kim
    period 1
    9:00 foul F1 Diaz personal
    """
  with_game(text, () => {
    expect run_command("game", input: "charge F1 hurt\ny\n") == CommandResult {
      exit_code: 2,
      stderr: "fouls: line 1: a comment needs a line of its own\n",
    }

    expect read_file("game") == text
  })
}

test "a name can start with #, and a play can have a remark" with scenarios {
  text = """
    home Hawks #4 #5
    away Owls #14 #15
    # A comment.
    period 1
    9:30 play #14 layup # a nice one
    9:00 foul F1 #4 personal

    """
  with_game(text.replace("\n", "\r\n"), () => {
    expect run_command("game") == CommandResult { stdout: quiet_status([(1, 0)]) }
  })
}

test "a foul behind a carriage return stops the game from loading" with scenarios {
  foul = "\r9:00 foul F1 Diaz personal"
  (text, line) = each(
    (short_game(["9:30 play Lee layup{foul}"]), 5),
    (short_game(["9:30 play Lee layup", "# Check this one.{foul}"]), 6),
  )
  with_game(text, () => {
    expect run_command("game") == CommandResult {
      exit_code: 2,
      stderr: "fouls: line {line}: a carriage return in the middle of a line\n",
    }
  })
}

test "an event that's joined to a play stops the game from loading" with scenarios {
  fouls = "9:30 foul F1 Lee personal\n9:00 foul F2 Kim personal\n"
  and_one = "0:09 foul F1 Lee and-one\n"
  (events, ending, line) = each(
    ("{fouls}1:15 play Diaz jump shot1:00 foul F3 Lee personal\n", "\n", 7),
    ("{and_one}0:09 play Diaz layup 0:03.4 free-throw F1 Diaz made\n", "\r\n", 6),
  )
  with_game((low_limit_heading + events).replace("\n", ending), () => {
    expect run_command("game", input: "fouls\npoints\n")
      == CommandResult { exit_code: 2, stderr: "fouls: line {line}: two events on one line\n" }
  })
}

test "a foul behind an unusual line break stops the game from loading" with scenarios {
  gap = each("\u{2028}", "\u{2029}", "\u{85}", "\u{B}", "\u{C}")
  (events, line) = each(
    ("9:10 play Diaz layup{gap}9:00 foul F1 Diaz personal\n", 5),
    ("9:30 foul F1 Lee personal\n# timeout{gap}9:00 foul F2 Diaz personal\n", 6),
  )
  with_game(low_limit_heading + events, () => {
    expect run_command("game", input: "fouls\n") == CommandResult {
      exit_code: 2,
      stderr: "fouls: line {line}: an unusual line break in the middle of a line\n",
    }
  })
}

test "a game loads with a time in a description, and line breaks that hide nothing" with scenarios {
  events = """
    # 9:40 foul F0 Diaz personal
    9:30 play Diaz draws a foul at 9:30 on a set play
    9:30 foul F1 Lee personal
    \u{C}
    9:10 play Kim layup\u{2028}
    9:00 foul F2 Kim personal

    """
  printed = """
    Period  Team   Fouls  In the bonus
    1       Hawks  0      after F2 at 9:00
    1       Owls   2      no
    No free throw was wrongly awarded or missed.
    Foul  Time     Player      Kind      Team foul  Due  Shot
    F1    P1 9:30  Lee (Owls)  personal  1          0    0
    F2    P1 9:00  Kim (Owls)  personal  2          0    0

    """
  with_game(low_limit_heading + events, () => {
    expect run_command("game", input: "fouls\n") == CommandResult { stdout: printed }
  })
}

test "a player whose name ends in a line break can be charged, and can shoot" with scenarios {
  gap = each("\u{2028}", "\u{B}\u{85}")
  (listed, typed, saved) = each(("Lee{gap}", "lee", "Lee"), (copy gap, gap, "\u{A0}"))
  heading = "home Hawks Diaz\naway Owls Kim {listed}\nperiod 1\n9:00 foul F1 Diaz and-one\n"
  with_game("{heading}8:00 foul F2 Kim personal\n", () => {
    input = "charge F2 {typed}\ny\nshoot F1 {typed} made 7:00\ny\n"
    expect run_command("game", input: input).exit_code == 0
    expect read_file("game")
      == "{heading}8:00 foul F2 {saved} personal\n7:00 free-throw F1 {saved} made\n"
  })
}

test "events that are added during a session are picked up, and a damaged file can be left"
    with scenarios {
  with_game(final, () => {
    console = start_command("game")
    enter(console, "fouls", "F13")
    write_file("game", final + "0:30 foul F14 Vega personal\n")
    enter(console, "status", "was loaded again")
    enter(console, "fouls 2", "F14")
    write_file("game", final + "0:30 foul\n")
    enter(console, "status", "now has a mistake on line 30")
    enter(console, "void F1", "now has a mistake on line 30")
    enter(console, "help", "fouls [PERIOD]")
    console.type_text("quit\n")
    expect console.wait_for_exit(1s) == 1
  })
}

test "a remark that's added to a team's line during a session is reported" with scenarios {
  text = short_game(["9:00 foul F1 Diaz personal"])
  with_game(text, () => {
    console = start_command("game")
    enter(console, "fouls", "F1")
    write_file("game", text.replace("Lee Kim", "Lee Kim # Moss is hurt"))
    enter(console, "charge F1 hurt", "a mistake on line 2: a comment needs a line of its own\n")
  })
}

test "a foul that's added behind a carriage return during a session is reported" with scenarios {
  with_game(final, () => {
    console = start_command("game")
    enter(console, "fouls", "F13")
    write_file("game", final + "0:40 play Lee\r0:30 foul F14 Vega personal\n")
    enter(console, "status", "a mistake on line 30: a carriage return in the middle of a line\n")
  })
}

test "a foul that's joined to the last play during a session is reported" with scenarios {
  with_game(final.trim_end(), () => {
    console = start_command("game")
    enter(console, "fouls", "F13")
    write_file("game", final.trim_end() + "1:00 foul F14 Lee personal\n")
    enter(console, "status", "a mistake on line 29: two events on one line\n")
  })
}

test "an amendment is judged against the events that were added since the last command"
    with scenarios {
  with_game(final, () => {
    console = start_command("game")
    enter(console, "fouls", "F13")
    longer = final + "0:30 foul F14 Diaz personal\n"
    write_file("game", longer)
    enter(console, "charge F13 Diaz", "yet appears at P2 0:30 (line 30)")
    expect read_file("game") == longer
  })
}

test "points and a late free throw go by the lines that were added since the last command"
    with scenarios {
  with_game(three_wrongs, () => {
    console = start_command("game")
    enter(console, "fouls", "F3")
    longer = three_wrongs + "0:30 play Lee\n"
    write_file("game", longer)
    enter(console, "shoot F3 Lee made 1:15", "The clock is already at P1 0:30.")
    write_file("game", longer + "# A break.\n")
    enter(console, "points", "was loaded again")
    enter(console, "shoot F3 Lee made 0:30", "[y/N]")
    enter(console, "y", "Committed.")
    expect read_file("game") == longer + "# A break.\n0:30 free-throw F3 Lee made\n"
  })
}

test "a deletion finds a foul's line that has moved since the last command" with scenarios {
  with_game(final, () => {
    console = start_command("game")
    enter(console, "fouls", "F13")
    moved = "# The final.\n" + final
    write_file("game", moved)
    enter(console, "delete F3", "[y/N]")
    enter(console, "y", "Committed.")
    expect read_file("game") == moved.replace("7:12 foul F3 Novak personal\n", "")
  })
}
