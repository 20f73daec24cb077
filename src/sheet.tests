import unicode
import ./events { Charge, Kind, Player }
import ./remedy { LateShot, Remedy }

const game_text = """
  home Hawks Diaz Okafor
  away Owls Lee
  period 1
  9:00 foul F1 Diaz and-one
  9:00 foul F2 Diaz technical
  9:00 free-throw F1 Lee made
  8:00 play Lee
  7:00 sub Okafor for Diaz

  """

test "a text reads as a game however it's spaced and commented" {
  text = game_text.replace("F1 Diaz", "F1   DIAZ") + "# The end\n"
  expect reads_as(text, game_file.parse(game_text))
}

test "a text that differs in any part, or doesn't load, doesn't read as the game" {
  (was, now) = each(
    ("Hawks", "Bats"),
    ("Owls Lee", "Owls Lee Kim"),
    ("for Diaz\n", "for Diaz\nperiod 2\n"),
    ("F1 Diaz", "F1 Okafor"),
    ("and-one", "and-one void"),
    ("F2", "F3"),
    ("made", "missed"),
    ("made", "made cancelled"),
    ("free-throw F1", "free-throw F2"),
    ("play Lee", "play Diaz"),
    ("7:00", "6:00"),
    ("technical", "rude"),
  )
  expect not reads_as(game_text.replace(was, now), game_file.parse(game_text))
}

// The first word of `text`, or else one that the format gives a meaning of its own.
fn odd_word(text: Str, other: Str) -> Text { text.words().first() else other }

fn is_unusual_break(c: Char) -> Bool { Int(c) is 0xB | 0xC | 0x85 | 0x2028 | 0x2029 }

fn has_break(text: Str) -> Bool { text.chars.any(is_unusual_break) }

// A commit panics if this doesn't hold, so no file that loads may break it.
test "a rewritten foul reads back, whatever its words, spacing and line endings" (
  label_text: Text,
  name_text: Text,
  kind: Kind,
  is_void: Bool,
  layout: (u8, u8, u8, u8),
) {
  start = ["", "\u{FEFF}", "\u{FEFF}\u{FEFF}", "\n# foul\n"][layout.0 % 4]
  gap = [" ", "\t", " \r ", "\u{C}"][layout.1 % 4]
  ending = ["\n", "\r\n", " \r\r\n", "\n\n", "\n\r"][layout.2 % 5]
  last = ["", "\r", "\n", "\n0:00 play Diaz"][layout.3 % 4]
  name = odd_word(each(name_text, "Diaz"), "void") + each("", "\u{2028}")
  label = odd_word(label_text, "#")
  text = "{start}home H Diaz{ending}away A {name}{ending}period 1{ending}"
    + ["", "00:03.4", "foul", label, "diaz", "personal", "void"].join(gap)
    + last
  var game = game_file.parse(text) catch e {
    if has_break(unicode.trim_where("A {name}", is_unusual_break)) {
      expect e.message == "an unusual line break in the middle of a line"
    } else if name == "#" {
      expect e.message == "a comment needs a line of its own"
    } else if unicode.name_key(name) == "diaz" {
      expect e.message.starts_with("there are two players called")
    } else if gap.has('\r') {
      expect e.message == "a carriage return in the middle of a line"
    } else {
      expect has_break(gap + label) and e.message == "an unusual line break in the middle of a line"
    }

    return
  }

  expect not gap.has('\r') and not has_break(gap + label)
  id = game.log.find(game.log.fouls()[0].label) else panic("the game has that foul")
  game.log.set_charge(id, Charge { player: Player { name, side: :away }, kind, is_void })
  expect reads_as(rewrite.with_foul(text, game.log.foul(id)), game)
}

// A commit panics if this doesn't hold, too.
test "cancelled, late and reinstated free throws read back, whatever the words and line endings" {
  start = each("", "\u{FEFF}\u{FEFF}")
  ending = each("\n", "\r\n", " \r\r\n", "\n\n", "\n\r")
  last = each("", "\r", "\n", "\n\r", " \r\t", "\n\n ", "\n# The end", "\nperiod 2")
  word = each("cancelled", "#4")
  var text = [
    "{start}home H Diaz",
    "away A {word}",
    "period 1",
    "0:03.4 foul {word} Diaz shooting2",
    "\u{C}00:03.4\tfree-throw {word} diaz made\u{C}",
  ].join(ending) + last
  var game = game_file.parse(text)
  id = game.log.find(word) else panic("the game has that foul")
  shooter = Player { name: word, side: :away }
  shoot = Remedy.shoot(LateShot { shooter, is_made: true, clock: each(34, 0) })
  for how in [:cancel, shoot, :reinstate, shoot, :cancel] {
    game = remedy.propose(game, id, how, game_file.next_line(text))
    shots = game.log.free_throws_for(0)
    text = if how is :shoot(_) {
      rewrite.with_late_shot(text, word, shots[shots.size - 1])
    } else {
      rewrite.with_cancellations(text, shots)
    }

    expect reads_as(text, game)
  }
}

// Deleting panics if this doesn't hold.
test "a game reads back without a deleted foul, whatever the line endings" {
  start = each("", "\u{FEFF}\u{FEFF}")
  ending = each("\n", "\r\n", " \r\r\n", "\n\n", "\n\r")
  last = each("", "\r", "\n", "\n\r", " \r\t", "\n# The end", "\nperiod 3")
  text = [
    "{start}home H Diaz",
    "away A Lee",
    "period 1",
    "0:00 foul F1 Diaz personal",
    "period 2",
    "10:00\tfoul F2 Lee personal void",
    "9:00 foul F3 Diaz and-one",
    "9:00 free-throw F3 Lee made",
    "0:03.4 foul F4 Lee personal",
  ].join(ending) + last
  game = game_file.parse(text)
  position = each(0, 1, 3)
  rest = game_file.parse(rewrite.without_foul(text, game.log.fouls()[position]))
  expect deletion.lacks_only(game, rest, position)
}

test "a text has a change if it has gained and lost the same lines, whatever else it has" {
  (was, now) = each(
    ("a\nb\n", "a\nc\n"),
    ("a\nb\nb\n", "a\nb\nc\n"),
    ("a\nb", "a\nb\nb\n"),
    ("a\nb\n", "a\n"),
    ("a\r\nb", "a\r\n"),
  )
  (first, last) = each(("a", ""), ("a", "\nd\n"), ("d", ""), ("", ""))
  expect has_change(now.replace("a", first) + last, was, now)
  expect not has_change(was.replace("a", first) + last, was, now)
}
