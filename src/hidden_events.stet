// Looks for events that would be read as part of another line: those behind a line break that the
// game file doesn't use, and those that are joined to a play.
import ./events { max_time_size, parse_clock }

// True if all the line's words stay together in an editor that breaks lines at a carriage return.
pub spec fn shows_as_one_line(line: [u8]) -> Bool {
  every last in 0..line.size {
    every first in 0..last {
      if not line[first].is_space() and not line[last].is_space() {
        every between in first..last { line[between] != '\r' }
      }
    }
  }
}

// The same, in an editor that breaks lines wherever else Unicode does.
pub spec fn is_unbroken(line: [Char]) -> Bool {
  every last in 0..line.size {
    every first in 0..last {
      if is_in_a_word(line[first]) and is_in_a_word(line[last]) {
        every between in first..last {
          line[between] is not '\u{B}' | '\u{C}' | '\u{85}' | '\u{2028}' | '\u{2029}'
        }
      }
    }
  }
}

spec fn is_in_a_word(c: Char) -> Bool {
  c is not ' ' | '\t'..='\r' | '\u{85}' | '\u{2028}' | '\u{2029}'
}

// Names the kind of line break that has words on both sides of it in this line, if there is one.
pub fn stray_break(line: Str) -> Str? {
  claim (result is none) == (shows_as_one_line(line.bytes) and is_unbroken(line.char_list()))

  if has_stray_return(line) { return "a carriage return" }
  if has_unusual_break(line) { return "an unusual line break" }
  none
}

fn has_stray_return(line: Str) -> Bool {
  claim result == not shows_as_one_line(line.bytes)

  line.trim().has('\r')
}

fn has_unusual_break(line: Str) -> Bool {
  claim result == not is_unbroken(line.char_list())

  if not line.chars.any(is_unusual_break) { return false }  // Most lines need no list.

  chars = line.char_list()
  first = chars.find_where(c => not is_blank(c)) else return false
  last = chars.find_last_where(c => not is_blank(c)) else panic("the line has a word")
  chars[first..last].any(is_unusual_break)
}

fn is_blank(c: Char) -> Bool { c is ' ' | '\t' | '\n' | '\r' or is_unusual_break(c) }

pub fn is_unusual_break(c: Char) -> Bool {
  c is '\u{B}' | '\u{C}' | '\u{85}' | '\u{2028}' | '\u{2029}'
}

// True if these are a play's words, and an event starts somewhere in its description.
pub spec fn swallows_event(words: [Str]) -> Bool {
  words is [time, "play", ..] and parse_clock(time) is not none and any index in 4..words.size {
    words[index] is "foul" | "free-throw" | "sub" | "play"
      and any size: Int { parse_clock(words[index - 1].last_bytes(size)) is not none }
  }
}

// An event that's added to a file with no last line ending joins its time to the word before it.
pub fn has_event(description: [Str]) -> Bool {
  for index in 1..description.size {
    if description[index] is "foul" | "free-throw" | "sub" | "play"
        and ends_in_time(description[index - 1]) {
      return true
    }
  }

  false
}

fn ends_in_time(word: Str) -> Bool {
  claim result == any size: Int { parse_clock(word.last_bytes(size)) is not none }

  // Any text may come before the time, so each ending is tried that could be one.
  for size in 1..=max_time_size {
    if parse_clock(word.last_bytes(size)) is not none { return true }
  }

  false
}
