// The conversation with the scorer.
import io
import printf
import unicode
import ./commands { BadCommand }
import ./game_file { BadLine }
import ./keyboard
import ./report
import ./sheet { Sheet }

// Runs commands until the scorer quits or the input ends. Returns false if any of them failed.
pub fn run(edit sheet: Sheet) -> Bool {
  say(report.status(sheet.game))
  var is_clean = true
  while keyboard.read_line() is some(line) {
    next = run_line(edit sheet, line) catch e {
      is_clean = false
      say(match e {
        BadCommand(bad) => bad.message
        BadLine(bad) =>
          "The game file has changed, and now has a mistake on line {bad.line}: {bad.message}"
        io.Error(reason) => "Error: {reason}"
      })

      continue
    }

    if next is :stop { break }
  }

  is_clean
}

type Next = go_on | stop

fn run_line(edit sheet: Sheet, line: Str) -> Next {
  if commands.needs_game(line) and sheet.refresh() {
    say("The game file has changed, and was loaded again.")
  }

  command = commands.parse(sheet.game, line) else return :go_on
  match command {
    :status => say(report.status(sheet.game))
    :fouls(period) => say(report.fouls(sheet.game, period))
    :help => say(unicode.format_table(commands.help_rows(), []))
    :quit => return :stop
  }

  :go_on
}

// Names come from the game file, so they may hold control characters.
fn say(text: Str) {
  for line in text.lines() { Console.print(printf.replace_control_chars(line)) }
}
