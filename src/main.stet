// fouls GAME
//
// Exits with 1 if a piped command failed, and with 2 if the game or the input can't be read.
import cli
import io
import system
import terminal
import ./console
import ./game_file { BadLine }
import ./keyboard
import ./sheet { Sheet }

// Amends a basketball game's fouls, and shows the bonus and the wrong free throws.
data Options { game: cli.File }

Options is cli.Cli { game as "GAME" }

// The console's own claims say when it may write.
claim never uses files except [files.read, console.run]

// The harm: a prompt has the terminal in raw mode while a program such as tee prints our lines.
claim before terminal.prompt(_) { Terminal.is_terminal(:output) returned true }

fn run(path: Path) -> u8 {
  var sheet = Sheet.load(path)
  if console.run(edit sheet) or keyboard.is_interactive() { 0 } else { 1 }
}

fn main() -> u8 {
  options = cli.read<Options>("fouls") catch e { return cli.report(e) }
  run(options.game.path()) catch e {
    message = match e {
      BadLine(bad) => "line {bad.line}: {bad.message}"
      system.FsError(reason) => "{reason}"
      io.Error(reason) => "{reason}"
    }

    io.report(2, "fouls: {system.unquoted_line(message)}")
  }
}
