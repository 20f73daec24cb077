// fouls GAME
import cli
import io
import printf
import system
import ./game_file
import ./report

// Shows a basketball game's team fouls, bonus and wrong free throws.
data Options { game: cli.File }

Options is cli.Cli { game as "GAME" }

// Names come from the game file, so they may hold control characters.
fn say(text: Str) {
  for line in text.lines() { Console.print(printf.replace_control_chars(line)) }
}

fn main() -> u8 {
  options = cli.read<Options>("fouls") catch e { return cli.report(e) }
  game = game_file.parse(io.read_text(options.game.path())) catch e {
    message = match e {
      game_file.BadLine(bad) => "line {bad.line}: {bad.message}"
      io.Error(reason) => "{reason}"
    }

    return io.report(2, "fouls: {system.unquoted_line(message)}")
  }

  say(report.status(game))
  0
}
