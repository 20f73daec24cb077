// Reads what the scorer types.
import io
import system

// Returns none at the end of the input.
pub fn read_line() -> Text? { (try io.read_stdin_line(system.no_limit)).utf8_lossy() }
