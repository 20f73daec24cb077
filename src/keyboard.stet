// Reads what the scorer types.
import io
import system

// Returns none at the end of the input.
pub fn read_line() -> Text? { (try io.read_stdin_line(system.no_limit)).utf8_lossy() }

// Anything but a yes is a no, and so is the end of the input.
pub fn confirm(question: Str) -> Bool {
  Console.print("{question} [y/N]")
  answer = read_line() else return false
  answer.trim().lower_ascii() is "y" | "yes"
}
