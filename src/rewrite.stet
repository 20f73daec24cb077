// Makes a change to the game file's text, and leaves the lines that it isn't about as they were.
import unicode
import ./events { Foul, FreeThrow, Player, time_text }
import ./hidden_events { is_unusual_break }

// Rewrites one foul's line in the text that it was read from. Every other line stays as it is.
pub fn with_foul(text: Str, foul: Foul) -> Text {
  spec before = text.split('\n').list()
  spec index = foul.at.line - 1
  claim 0 <= index < before.size
  claim result == text.parts('\n').with_item_at(index, foul_line(before[index], foul)).join("\n")

  var lines = text.split('\n').map(line => copy line)
  edit line = lines[foul.at.line - 1]
  line = foul_line(line, foul)
  lines.join("\n")
}

// Keeps the old line's ending, and its time as it was written.
fn foul_line(was: Str, foul: Foul) -> Text {
  time = was.words().first() else panic("a foul's line starts with its time")
  void = if foul.charge.is_void { " void" } else { "" }
  ending = if was.ends_with("\r") { "\r" } else { "" }
  "{time} foul {foul.label} {written(foul.charge.player)} {foul.charge.kind.word}{void}{ending}"
}

// The last name on a team's line may end in line breaks, which can't go in the middle of a line.
// Names match without them, and one that has nothing else matches a no-break space.
fn written(player: Player) -> Str {
  name = unicode.trim_where(player.name, is_unusual_break)
  if name.is_empty() { "\u{A0}" } else { name }
}

// Takes one foul's line, with its ending, out of the text that it was read from. Every other line
// stays as it is.
pub fn without_foul(text: Str, foul: Foul) -> Text {
  spec before = text.parts('\n')
  spec index = foul.at.line - 1
  claim 0 <= index < before.size
  claim result
    == if index + 1 < before.size {
      (before[..index] + before[index + 1..]).join("\n")
    } else {
      before.with_item_at(index, "").join("\n")
    }

  var lines = text.split('\n').map(line => copy line)
  _ = lines.remove(foul.at.line - 1)

  // A last line has no ending of its own, and the line above it has to keep the one that it has.
  if foul.at.line > lines.size { lines.push("") }
  lines.join("\n")
}

// Makes each of these free throws' lines say whether it's cancelled, in the text that they were
// read from. Every other line stays as it is.
pub fn with_cancellations(text: Str, shots: [FreeThrow]) -> Text {
  claim changes_only(text, result, shots)

  var lines = text.split('\n').map(line => copy line)
  for shot in shots {
    invariant keeps_other_lines(text, lines, shots)

    edit line = lines[shot.at.line - 1]
    line = free_throw_line(line, shot.is_cancelled)
  }

  lines.join("\n")
}

// True if the two texts differ only in these free throws' lines.
pub spec fn changes_only(was: Str, now: Str, shots: [FreeThrow]) -> Bool {
  any lines: List<Text> {
    now == lines.join("\n") and keeps_other_lines(was, lines, shots)
  }
}

spec fn keeps_other_lines(was: Str, lines: [Text], shots: [FreeThrow]) -> Bool {
  lines.size == was.parts('\n').size and every index, line in was.parts('\n') {
    lines[index] == line or any shot in shots { shot.at.line == index + 1 }
  }
}

// Keeps the rest of the old line, with its spacing and its ending.
fn free_throw_line(was: Str, is_cancelled: Bool) -> Text {
  words = was.trim_end()
  ending = was[words.size..]
  match words.strip_suffix("cancelled") {
    some(rest) if not is_cancelled => "{rest.trim_end()}{ending}"
    none if is_cancelled => "{words} cancelled{ending}"
    else => was
  }
}

// Adds a line at the end, for a free throw that was shot for the foul with this label.
pub fn with_late_shot(text: Str, label: Str, shot: FreeThrow) -> Text {
  claim result.starts_with(text)

  (whole_lines, _) = text.cut_last('\n')
  ending = if whole_lines.ends_with("\r") { "\r\n" } else { "\n" }
  gap = if text.ends_with("\n") { "" } else if text.ends_with("\r") { "\n" } else { ending }
  outcome = if shot.is_made { "made" } else { "missed" }
  "{text}{gap}{time_text(shot.at.clock)} free-throw {label} {written(shot.shooter)} {outcome}{ending}"
}
