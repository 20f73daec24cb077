// What a yes does to the file, even if someone else is changing it or the disk fails.
import server/scenarios {
  CommandResult, becomes_true, check_all_or_nothing, read_file, run_command, start_command,
  write_file,
}
import ../games { SavingCommand, changes, final, three_wrongs }
import ./helpers { enter, with_game }

const unsynced = "Committed, but the disk reported an error, so a power cut could undo it."

// More than a save makes, as the first test below checks.
const disk_calls = 32

// Says yes while the disk fails one call, after letting some through, and returns the reply.
fn reply_with_failed_call(console: scenarios.HostProcess, passed: Int) -> Text {
  scenarios.main_host().edit_disk(disk => { disk.failing_calls = [passed] })
  printed = console.stdout().size
  enter(console, "y", "\n")
  is_unmet = scenarios.main_host().edit_disk(disk => replace(edit disk.failing_calls, []).size > 0)
  expect is_unmet or passed < disk_calls
  console.stdout()[printed..].trim_end()
}

// Both scorers say yes at once, and just one is too late.
fn confirm_at_once(consoles: [scenarios.HostProcess]) {
  for console in consoles { console.type_text("y\n") }
  expect becomes_true(5s, () => consoles.all(console => console.stdout().contains("ommitted")))
  expect consoles.count(console => console.stdout().contains("changed meanwhile")) == 1
}

test "a file with a byte-order mark and CR LF keeps them through a commit" with scenarios {
  text = "\u{FEFF}" + final.replace("\n", "\r\n")
  with_game(text, () => {
    expect run_command("game", input: "charge F3 Lee\ny\n").stdout.ends_with("Committed.\n")
    expect read_file("game") == text.replace("F3 Novak", "F3 Lee")
  })
}

test "every kind of change keeps a byte-order mark and CR LF, and a new session reads them all"
    with scenarios {
  text = """
    home Hawks Diaz Novak Tran Coach
    away Owls Lee Kim Moss
    period 1
    9:00 foul F1 Diaz personal
    9:00 free-throw F1 Lee made
    8:30 foul F2 Kim offensive
    8:00 foul F3 Novak personal
    """
  first = """
    Period  Team   Fouls  In the bonus
    1       Hawks  2      no
    1       Owls   1      no
    Free throws: 1 wrongly awarded, 0 wrongly missed
      F1  P1 9:00  wrongly awarded  Lee (Owls), scored
    F1 at P1 9:00: cancel 1 free throw
    No free throw was wrongly awarded or missed.
    No longer wrong:
      F1  P1 9:00  wrongly awarded  Lee (Owls), scored
    Score change: Hawks 0, Owls -1
    Commit this amendment? [y/N]
    Committed.
    F2 at P1 8:30: delete Kim (Owls), offensive
    Period  Team   Fouls   In the bonus
    1       Hawks  2       no
    1       Owls   1 -> 0  no
    No free throw was wrongly awarded or missed.
    Commit this amendment? [y/N]
    Committed.
    F3 at P1 8:00: Novak (Hawks), personal -> Novak (Hawks), and-one
    Period  Team   Fouls  In the bonus
    1       Hawks  2      no
    1       Owls   0      no
    Free throws: 0 wrongly awarded, 1 wrongly missed
      F3  P1 8:00  wrongly missed  Owls, shot 1  (new)
    Commit this amendment? [y/N]
    Committed.
    F3 at P1 8:00: shoot at P1 7:15, Moss (Owls), scored
    No free throw was wrongly awarded or missed.
    No longer wrong:
      F3  P1 8:00  wrongly missed  Owls, shot 1
    Score change: Hawks 0, Owls +1
    Commit this amendment? [y/N]
    Committed.
    F1 at P1 9:00: reinstate 1 free throw
    Free throws: 1 wrongly awarded, 0 wrongly missed
      F1  P1 9:00  wrongly awarded  Lee (Owls), scored  (new)
    Score change: Hawks 0, Owls +1
    Commit this amendment? [y/N]
    Committed.

    """
  second = """
    Period  Team   Fouls  In the bonus
    1       Hawks  2      no
    1       Owls   0      no
    Free throws: 1 wrongly awarded, 0 wrongly missed
      F1  P1 9:00  wrongly awarded  Lee (Owls), scored
    Foul  Time     Player         Kind      Team foul  Due  Shot
    F1    P1 9:00  Diaz (Hawks)   personal  1          0    1
    F3    P1 8:00  Novak (Hawks)  and-one   2          1    1
    Team   Points to cancel  Points cancelled  Shots owed
    Hawks  0                 0                 0
    Owls   1                 0                 0

    """
  saved = """
    home Hawks Diaz Novak Tran Coach
    away Owls Lee Kim Moss
    period 1
    9:00 foul F1 Diaz personal
    9:00 free-throw F1 Lee made
    8:00 foul F3 Novak and-one
    7:15 free-throw F3 Moss made

    """
  with_game("\u{FEFF}" + text.replace("\n", "\r\n"), () => {
    input = "cancel F1\ny\ndelete F2\ny\nkind F3 and-one\ny\nshoot F3 Moss made 07:15.0\ny\nreinstate F1\ny\n"
    expect run_command("game", input: input) == CommandResult { stdout: first }
    expect read_file("game") == "\u{FEFF}" + saved.replace("\n", "\r\n")
    expect run_command("game", input: "fouls\npoints\n") == CommandResult { stdout: second }
  })
}

test "a file that's edited or removed while the question is open is left as it is" with scenarios {
  SavingCommand { game, line, .. } = each(changes)
  with_free_throw = game + "7:00 free-throw F3 Lee made\n"
  edits = [
    game.replace("F1 Diaz", "F1 Lee"),
    game.replace("F4 Lee", "F4 Kim"),
    game + "0:30 play Lee\n",
    with_free_throw,
  ]
  meanwhile = each(edits.filter(text => text != game).map(text => some(text)) + [none])
  with_game(game, () => {
    console = start_command("game")
    enter(console, line, "[y/N]")
    if meanwhile is some(text) { write_file("game", text) } else { scenarios.remove_file("game") }
    enter(console, "y", "Not committed, because the game file changed meanwhile.")

    // A second try goes by the new file, in which the foul may have gained a free throw.
    if (game, line, meanwhile) == (three_wrongs, "delete F3", with_free_throw) {
      enter(console, line, "was loaded again.\nF3 can't be deleted")
    }

    expect read_file("game") == meanwhile
  })
}

test "two scorers who make the same change at once make it only once" with scenarios {
  SavingCommand { game, line, changed, repeated } = each(changes)
  with_game(game, () => {
    consoles = [start_command("game"), start_command("game")]
    for console in consoles { enter(console, line, "[y/N]") }
    confirm_at_once(consoles)

    for console in consoles { enter(console, line, repeated) }
    expect read_file("game") == changed
  })
}

test "of two scorers who amend different fouls at once, the second has to look again"
    with scenarios {
  with_game(final, () => {
    consoles = [start_command("game"), start_command("game")]
    lines = ["void F3", "void F4"]
    for index, console in consoles { enter(console, lines[index], "[y/N]") }
    confirm_at_once(consoles)

    loser = if consoles[0].stdout().contains("Committed.") { 1 } else { 0 }
    enter(consoles[loser], lines[loser], "[y/N]")
    enter(consoles[loser], "y", "Committed.")
    expect read_file("game")
      == final
        .replace("F3 Novak personal", "F3 Novak personal void")
        .replace("F4 Lee personal", "F4 Lee personal void")
  })
}

test "after a crash or a failing disk, the file has all of a change or none of it" with scenarios {
  set_time_limit(120s)
  SavingCommand { game, line, .. } = each(changes)
  with_game(game, () => check_all_or_nothing("game", input: "{line}\ny\n"))
}

test "a free throw that's saved though the folder's sync fails is reported as committed"
    with scenarios {
  with_game(three_wrongs, () => {
    console = start_command("game")
    enter(console, "shoot F3 Lee made 1:15", "[y/N]")
    scenarios.set_disk_fault(:error_after(1), checks_next_run: false)
    enter(console, "y", unsynced)
    enter(console, "shoot F3 Lee made 1:15", "F3 has no wrongly missed free throw.")
    expect console.stdout().ends_with("[y/N]\n{unsynced}\nF3 has no wrongly missed free throw.\n")
    expect read_file("game") == three_wrongs + "1:15 free-throw F3 Lee made\n"
  })
}

test "whichever call of a save fails, the console says Committed just when the file has the change"
    with scenarios {
  set_time_limit(120s)
  SavingCommand { game, line, changed, .. } = each(changes)
  passed = each(0..=disk_calls)
  with_game(game, () => {
    console = start_command("game")
    enter(console, line, "[y/N]")
    reply = reply_with_failed_call(console, passed)
    if read_file("game") == changed {
      expect reply == "Committed." or reply == unsynced
    } else {
      expect reply.starts_with("Error: ") and read_file("game") == game
    }

    // The next command goes on from what the file holds.
    console.type_text("status\nquit\n")
    expect console.wait_for_exit(1s) == if reply == "Committed." { 0 } else { 1 }
    expect console.stdout().ends_with("{reply}\n{run_command("game").stdout}")
  })
}

test "a failed save doesn't take another scorer's same change for its own" with scenarios {
  set_time_limit(120s)
  SavingCommand { game, line, changed, .. } = each(changes)
  passed = each(0..=disk_calls)
  with_game(game, () => {
    console = start_command("game")
    enter(console, line, "[y/N]")
    expect run_command("game", input: "{line}\ny\n").exit_code == 0
    reply = reply_with_failed_call(console, passed)
    expect reply.starts_with("Error: ") or reply.contains("changed meanwhile")
    expect read_file("game") == changed
  })
}

test "a save that's slow to fail is reported rightly, though the file changes again meanwhile"
    with scenarios {
  SavingCommand { game, line, changed, .. } = each(changes)
  is_saved = each(true, false)
  with_game(game, () => {
    console = start_command("game")
    enter(console, line, "[y/N]")
    scenarios.set_disk_fault(:slow(5s), checks_next_run: false)
    scenarios.main_host().edit_disk(disk => {
      disk.syncs_before_failure = if is_saved { 1 } else { 0 }
    })

    console.type_text("y\n")
    scenarios.wait(if is_saved { 7s } else { 2s })
    text = if is_saved { changed } else { game }
    expect read_file("game") == text and console.stdout().ends_with("[y/N]\n")

    write_file("game", each(text + "0:30 play Lee\n", text.replace("F1 Diaz", "F1 Lee")))
    reply = if is_saved { unsynced } else { "Error: \"game\": the system reported an error" }
    expect becomes_true(10s, () => console.stdout().ends_with("[y/N]\n{reply}\n"))
  })
}

test "a save that fails, and can't be read back, is an error until the next command looks"
    with scenarios {
  with_game(three_wrongs, () => {
    console = start_command("game")
    enter(console, "void F3", "[y/N]")
    scenarios.set_disk_fault(:slow(5s), checks_next_run: false)
    scenarios.main_host().edit_disk(disk => { disk.syncs_before_failure = 1 })
    console.type_text("y\n")
    scenarios.wait(7s)
    scenarios.main_host().edit_disk(disk => { disk.denied = ["game"] })
    scenarios.wait(7s)
    expect console.stdout().ends_with("[y/N]\nError: \"game\": the system reported an error\n")

    scenarios.main_host().edit_disk(disk => { disk.denied = [] })
    enter(console, "void F3", "was loaded again.\nF3 is already recorded that way.")
  })
}
