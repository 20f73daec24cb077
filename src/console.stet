// The conversation with the scorer.
import idmap { Id }
import io
import printf
import screen_io { Interrupted }
import system
import ./amendment { Amendment, Refusal }
import ./commands { BadCommand }
import ./conflicts
import ./deletion { HasFreeThrows }
import ./events { Foul }
import ./game_file { BadLine }
import ./keyboard { Keyboard, NotAnAnswer }
import ./remedy { Obstacle, Remedy }
import ./report
import ./sheet { ChangedMeanwhile, Saved, Sheet }

// Runs commands until the scorer quits or the input ends. Returns false if any of them failed.
pub fn run(edit sheet: Sheet) -> Bool {
  // Only the last typed line is run, and nothing else saves.
  claim never uses files except [run_line]
  claim before run_line(_, line) {
    last Keyboard.read_command returned some(typed) and typed == line
  }

  // A line that was used up as an answer, and wasn't one, counts as a failed command.
  claim if succeeds and result { keyboard.confirm never failed _ }

  say(report.status(sheet.game))
  if keyboard.has_prompt() {
    say("Type help for the commands. Tab completes a word.")
  } else if keyboard.is_interactive() {
    say("Type help for the commands.")
  }

  var keys = Keyboard.new(), is_clean = true
  while keys.read_command(typed => commands.complete(sheet.game, typed)) is some(line) {
    next = run_line(edit sheet, line) catch e {
      is_clean = false
      say(match e {
        BadCommand(bad) => bad.message
        BadLine(bad) =>
          "The game file has changed, and now has a mistake on line {bad.line}: {bad.message}"
        Refusal(refused) => report.refusal(sheet.game, refused.conflicts)
        Obstacle(why) => report.obstacle(sheet.game, why)
        HasFreeThrows(foul) => report.undeletable(foul)
        NotAnAnswer(other) =>
          "Not committed, because \"{other.line}\" isn't y or n. That line wasn't run."
        ChangedMeanwhile(_) =>
          "Not committed, because the game file changed meanwhile. Enter the amendment again."
        Unsynced(_) => "Committed, but the disk reported an error, so a power cut could undo it."
        system.FsError(reason) => "Error: {reason}"
        Interrupted(_) => break
        io.Error(reason) => "Error: {reason}"
      })

      continue
    }

    if next is :stop { break }
  }

  is_clean
}

type Next = go_on | stop

fn run_line(edit sheet: Sheet, line: Str) -> Next {
  claim never uses files except [files.read, amend, put_right, delete]

  // Whatever is saved is the amendment that the line asks for.
  claim before Sheet.commit_amendment(shown, amended, foul) {
    any how: Amendment {
      commands.asks_for(shown.game, line, foul, :amendment(how))
        and shown.game.log.has(foul)
        and amendment.is_amended(
          shown.game,
          amended,
          foul,
          how.applied_to(shown.game.log.foul(foul).charge),
        )
    }
  }

  claim before Sheet.commit_free_throws(shown, amended, foul) {
    any how: Remedy {
      commands.asks_for(shown.game, line, foul, :remedy(how))
        and remedy.is_remedied(shown.game, amended, foul, how)
    }
  }

  claim before Sheet.commit_deletion(shown, foul) {
    commands.asks_for(shown.game, line, foul, :deletion)
  }

  claim if succeeds { keyboard.confirm never failed _ }

  if commands.needs_game(line) and sheet.refresh() {
    say("The game file has changed, and was loaded again.")
  }

  command = commands.parse(sheet.game, line) else return :go_on
  match command {
    :change(foul, :amendment(how)) => amend(edit sheet, foul, how)
    :change(foul, :remedy(how)) => put_right(edit sheet, foul, how)
    :change(foul, :deletion) => delete(edit sheet, foul)
    :status => say(report.status(sheet.game))
    :fouls(period) => say(report.fouls(sheet.game, period))
    :points => say(report.points_table(sheet.game))
    :help => say(commands.help())
    :quit => return :stop
  }

  :go_on
}

fn amend(edit sheet: Sheet, foul: Id<Foul>, how: Amendment) {
  require sheet.game.log.has(foul)

  // Only a proposal that wasn't refused is saved, and only after a yes.
  claim never uses files except [Sheet.commit_amendment]
  claim before Sheet.commit_amendment(_, amended, _) {
    last amendment.propose returned proposal
      and identical(amended, proposal)
      and last keyboard.confirm returned true
  }

  // It's the change that was asked for, to the game that the scorer was shown.
  spec game = (old sheet).game
  spec asked = how.applied_to(game.log.foul(foul).charge)
  claim before Sheet.commit_amendment(shown, amended, saved) {
    identical(shown, old sheet)
      and saved == foul
      and amendment.is_amended(game, amended, foul, asked)
      and conflicts.adds_none(game, amended)
  }

  claim before keyboard.confirm(_) {
    last report.amendment_preview(was, now, position) returned text
      and identical(was, game)
      and amendment.is_amended(game, now, foul, asked)
      and position == game.log.position_of(foul)
      and last say(said) returned _
      and said == text
  }

  claim if succeeds { keyboard.confirm never failed _ }

  // A yes is always acted on, and nothing changes without one.
  claim if succeeds {
    (Sheet.commit_amendment returned _) == (keyboard.confirm returned true)
  }

  claim if Sheet.commit_amendment returned _ {
    amendment.is_amended(game, sheet.game, foul, asked)
  } else {
    identical(sheet, old sheet)
  }

  // Any real change gets the question, unless that very change is refused.
  claim if asked != game.log.foul(foul).charge {
    keyboard.confirm called or amendment.propose failed _
  }

  claim before amendment.propose(was, id, charge) {
    identical(was, game) and id == foul and charge == asked
  }

  was = sheet.game.log.foul(foul)
  charge = how.applied_to(was.charge)
  if charge == was.charge {
    say("{was.label} is already recorded that way.")
    return
  }

  amended = amendment.propose(sheet.game, foul, charge)
  say(report.amendment_preview(sheet.game, amended, sheet.game.log.position_of(foul)))
  if not keyboard.confirm("Commit this amendment?") {
    say("Not committed.")
    return
  }

  report_commit(sheet.commit_amendment(amended, foul))
}

fn put_right(edit sheet: Sheet, foul: Id<Foul>, how: Remedy) {
  require sheet.game.log.has(foul)

  // Only the remedy that was asked for is saved, as it was previewed, and only after a yes.
  spec game = (old sheet).game
  claim never uses files except [Sheet.commit_free_throws]
  claim before Sheet.commit_free_throws(shown, amended, saved) {
    identical(shown, old sheet)
      and saved == foul
      and remedy.is_remedied(game, amended, foul, how)
      and last report.remedy_preview(_, previewed, _, _) returned _
      and identical(previewed, amended)
      and last keyboard.confirm returned true
  }

  claim before keyboard.confirm(_) {
    last report.remedy_preview(was, now, position, action) returned text
      and identical(was, game)
      and remedy.is_remedied(game, now, foul, how)
      and position == game.log.position_of(foul)
      and action == how
      and last say(said) returned _
      and said == text
  }

  claim if succeeds { keyboard.confirm never failed _ }

  // A yes is always acted on, and nothing changes without one.
  claim if succeeds {
    (Sheet.commit_free_throws returned _) == (keyboard.confirm returned true)
  }

  claim if Sheet.commit_free_throws returned _ {
    remedy.is_remedied(game, sheet.game, foul, how)
  } else {
    identical(sheet, old sheet)
  }

  // The scorer is asked whenever the remedy can be applied.
  claim (keyboard.confirm called) == remedy.is_possible(game, game.log.position_of(foul), how)

  amended = remedy.propose(sheet.game, foul, how, sheet.next_line())
  say(report.remedy_preview(sheet.game, amended, sheet.game.log.position_of(foul), how))
  if not keyboard.confirm("Commit this amendment?") {
    say("Not committed.")
    return
  }

  report_commit(sheet.commit_free_throws(amended, foul))
}

fn delete(edit sheet: Sheet, foul: Id<Foul>) {
  require sheet.game.log.has(foul)

  // Only the foul that was named is deleted, after a yes, and never one that has a free throw.
  spec game = (old sheet).game
  spec position = game.log.position_of(foul)
  claim never uses files except [Sheet.commit_deletion]
  claim before Sheet.commit_deletion(shown, deleted) {
    identical(shown, old sheet)
      and deleted == foul
      and game.log.linked_to(position).is_empty()
      and last keyboard.confirm returned true
  }

  claim before keyboard.confirm(_) {
    last report.deletion_preview(was, now, previewed) returned text
      and identical(was, game)
      and amendment.is_amended(
        game,
        now,
        foul,
        Amendment.void.applied_to(game.log.foul(foul).charge),
      )
      and previewed == position
      and last say(said) returned _
      and said == text
  }

  claim if succeeds { keyboard.confirm never failed _ }

  // A yes is always acted on, and nothing changes without one.
  claim if succeeds {
    (Sheet.commit_deletion returned _) == (keyboard.confirm returned true)
  }

  claim if Sheet.commit_deletion returned _ {
    deletion.lacks_only(game, sheet.game, position)
  } else {
    identical(sheet, old sheet)
  }

  // The scorer is asked whenever the foul has no free throws.
  claim (keyboard.confirm called) == game.log.linked_to(position).is_empty()

  voided = deletion.propose(sheet.game, foul)
  say(report.deletion_preview(sheet.game, voided, sheet.game.log.position_of(foul)))
  if not keyboard.confirm("Commit this amendment?") {
    say("Not committed.")
    return
  }

  report_commit(sheet.commit_deletion(foul))
}

// A command whose change is in the file still fails if a power cut could undo it.
type Unsynced {}

fn report_commit(saved: Saved) {
  match saved {
    :synced => say("Committed.")
    :unsynced => fail Unsynced {}
  }
}

// Names come from the game file, so they may hold control characters.
fn say(text: Str) {
  for line in text.lines() { Console.print(printf.replace_control_chars(line)) }
}
