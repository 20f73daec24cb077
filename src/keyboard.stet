// Reads what the scorer types: with editing, history and completion at a terminal, and as plain
// lines from a pipe, at a terminal that can't draw, or when the output goes elsewhere.
import io
import screen_io { Interrupted, ScreenIo }
import system
import terminal { NoTerminal }
import extra/prompt
import extra/term_ui { Completions }

pub type Keyboard { input: prompt.Input }

pub fn Keyboard.new() -> Keyboard { Keyboard { input: prompt.Input.new("> ", []) } }

pub fn is_interactive() -> Bool { Terminal.is_terminal(:input) }

// A prompt puts the terminal in raw mode, which would scramble what a program such as tee prints.
pub fn has_prompt() -> Bool { is_interactive() and Terminal.is_terminal(:output) }

// Returns none at the end of the input. Ctrl-C drops the line, which then reads as blank.
pub fn Keyboard.read_command(edit self, complete: fn(Str) -> Completions) -> Text? {
  if not has_prompt() { return read_plain_line() }

  typed = @edit_line(complete) catch e {
    return match e {
      NoTerminal(_) => read_plain_line()
      Interrupted(_) => none
      system.FsError(reason) => fail reason
    }
  }

  match typed {
    :text(line) => line
    :interrupted => ""
    :eof => none
  }
}

// A plain line that came where a yes or a no was due, without the spaces around it.
pub data NotAnAnswer { line: Text }

// Ctrl-C and the end of the input are a no. Fails with Interrupted if a signal is ending the
// program.
pub fn confirm(question: Str) -> Bool {
  // Enter alone is never a yes.
  claim before prompt.confirm(_, default) { default == false }
  claim if succeeds and result {
    confirm_plainly returned true or prompt.confirm returned true
  }

  // The harm: a piped command is used up as the answer, and the question ends as if all were well.
  claim if succeeds {
    every read_plain_line returned line {
      (line else "").trim().lower_ascii() is "y" | "yes" | "n" | "no" | ""
    }
  }

  if not has_prompt() { return confirm_plainly(question) }

  terminal.prompt(screen => with ScreenIo = screen {
    prompt.confirm(question, false) catch Interrupted(_) { false }
  }) catch NoTerminal(_) {
    confirm_plainly(question)
  }
}

fn Keyboard.edit_line(edit self, complete: fn(Str) -> Completions) -> prompt.LineResult {
  terminal.prompt(screen => with ScreenIo = screen { @input.read(complete) })
}

fn read_plain_line() -> Text? { (try io.read_stdin_line(system.no_limit)).utf8_lossy() }

fn confirm_plainly(question: Str) -> Bool {
  claim if succeeds {
    result
      == (last read_plain_line returned some(answer) and answer.trim().lower_ascii() is "y" | "yes")
  }

  claim if fails NotAnAnswer(other) {
    last read_plain_line returned some(answer)
      and other.line == answer.trim()
      and other.line.lower_ascii() is not "y" | "yes" | "n" | "no" | ""
  }

  Console.print("{question} [y/N]")
  answer = read_plain_line() else return false
  match answer.trim().lower_ascii() {
    "y" | "yes" => true
    "n" | "no" | "" => false
    else => fail NotAnAnswer { line: answer.trim() }
  }
}
