// The conversation with the scorer.
import idmap { Id }
import printf
import screen_io { Interrupted }
import ./amendment
import ./change { Change }
import ./commands
import ./deletion
import ./events { Foul }
import ./failures { Unsynced }
import ./keyboard { Keyboard }
import ./remedy
import ./report
import ./sheet { Sheet }

// Runs commands until the scorer quits or the input ends. Returns false if any of them failed.
pub fn run(edit sheet: Sheet) -> Bool {
  // Only the last typed line is run, and nothing else saves.
  claim never uses files except [run_line]
  claim before run_line(_, line) {
    last Keyboard.read_command returned some(typed) and typed == line
  }

  // A line that was used up as an answer, and wasn't one, counts as a failed command.
  claim if succeeds and result { keyboard.confirm never failed _ }

  say(report.status(sheet.game))
  if keyboard.has_prompt() {
    say("Type help for the commands. Tab completes a word.")
  } else if keyboard.is_interactive() {
    say("Type help for the commands.")
  }

  var keys = Keyboard.new(), is_clean = true
  while keys.read_command(typed => commands.complete(sheet.game, typed)) is some(line) {
    next = run_line(edit sheet, line) catch e {
      is_clean = false
      match e {
        Interrupted(_) => break
        else => say(failures.message(sheet.game, () => fail e))
      }

      continue
    }

    if next is :stop { break }
  }

  is_clean
}

type Next = go_on | stop

fn run_line(edit sheet: Sheet, line: Str) -> Next {
  claim never uses files except [files.read, make_change]

  // Whatever is saved is the change that the line asks for.
  claim before Sheet.commit(shown, foul, change, proposal) {
    commands.asks_for(shown.game, line, foul, change)
      and change.proposes(shown.game, foul, proposal)
  }

  claim if succeeds { keyboard.confirm never failed _ }

  if commands.needs_game(line) and sheet.refresh() {
    say("The game file has changed, and was loaded again.")
  }

  command = commands.parse(sheet.game, line) else return :go_on
  match command {
    :change(foul, change) => make_change(edit sheet, foul, change)
    :status => say(report.status(sheet.game))
    :fouls(period) => say(report.fouls(sheet.game, period))
    :points => say(report.points_table(sheet.game))
    :help => say(commands.help())
    :quit => return :stop
  }

  :go_on
}

// Previews the change, asks, and saves it after a yes.
fn make_change(edit sheet: Sheet, foul: Id<Foul>, change: Change) {
  require sheet.game.log.has(foul)

  // The scorer is asked just when the change is possible, and straight after its preview.
  spec game = (old sheet).game
  claim (keyboard.confirm called) == change.is_possible(game, foul)
  claim before keyboard.confirm(_) {
    last report.preview(was, now, position, previewed) returned text
      and identical(was, game)
      and change.proposes(game, foul, now)
      and position == game.log.position_of(foul)
      and previewed == change
      and last say(said) returned _
      and said == text
  }

  claim if succeeds { keyboard.confirm never failed _ }

  // Only the change that was asked for is saved, as it was previewed, and only after a yes.
  claim never uses files except [Sheet.commit]
  claim before Sheet.commit(shown, saved_foul, saved_change, proposal) {
    identical(shown, old sheet)
      and saved_foul == foul
      and saved_change == change
      and change.is_possible(game, foul)
      and change.proposes(game, foul, proposal)
      and last report.preview(_, previewed, _, _) returned _
      and identical(previewed, proposal)
      and last keyboard.confirm returned true
  }

  // A yes is always acted on, and nothing changes without one.
  claim if succeeds {
    (Sheet.commit returned _) == (keyboard.confirm returned true)
  }

  claim if Sheet.commit returned _ {
    change.is_made(game, foul, sheet.game)
  } else {
    identical(sheet, old sheet)
  }

  proposal = match change {
    :amendment(how) => {
      was = sheet.game.log.foul(foul)
      charge = how.applied_to(was.charge)
      if charge == was.charge {
        say("{was.label} is already recorded that way.")
        return
      }

      amendment.propose(sheet.game, foul, charge)
    }
    :remedy(how) => remedy.propose(sheet.game, foul, how, sheet.next_line())
    :deletion => deletion.propose(sheet.game, foul)
  }

  say(report.preview(sheet.game, proposal, sheet.game.log.position_of(foul), change))
  if not keyboard.confirm("Commit this amendment?") {
    say("Not committed.")
    return
  }

  match sheet.commit(foul, change, proposal) {
    :synced => say("Committed.")
    :unsynced => fail Unsynced {}
  }
}

// Names come from the game file, so they may hold control characters.
fn say(text: Str) {
  for line in text.lines() { Console.print(printf.replace_control_chars(line)) }
}
