import ./game_file { event_problem, heading, parse, problem, sample }

const endings: List<Text> = ["\n", "\r\n", "\r\r\n", "\n\r", " \r\t\n", "\r", "\r\r", " \r\u{C}"]

// The lines that have no pick end in LF.
test "whatever ends each line, every event is read, or the first two that run together are refused" (
  picks: List<(u8, u8)>,
) {
  chosen = Map.of(picks, ((line, pick)) => (Int(line) % sample.size, Int(pick) % endings.size))
  var text: Text = each("", "\u{FEFF}", "\u{FEFF}\r"), number = 1, has_words = false
  var joined: Int? = none
  for index, line in sample {
    if has_words and not line.is_empty() { joined = joined else number }

    ending = endings[chosen.get(index) else 0]
    text.add(line + ending)
    number += ending.count("\n")
    has_words = (has_words or not line.is_empty()) and not ending.has('\n')
  }

  if joined is some(line) {
    expect problem(text) == "{line}: a carriage return in the middle of a line"
    return
  }

  game = parse(text)
  expect game.is_same_as(parse(text.replace("\r", "")))
  expect game.log.fouls().size == 2 and game.log.all_free_throws().size == 1
  expect game.plays.size == 1 and game.substitutions.size == 1
}

test "a carriage return is reported ahead of the mistakes that it causes, and after earlier ones" {
  stray = "a carriage return in the middle of a line"
  expect problem("{heading}period 1\n".replace("\n", "\r")) == "1: {stray}"
  expect problem("home Hawks Diaz\r# The visitors\naway Owls Lee") == "1: {stray}"
  expect problem("home Hawks Diaz\n# The visitors\raway Owls Lee") == "2: {stray}"
  expect event_problem("1:00 play Lee\r1:00 foul F1 Diaz and-one\n1:00 free-throw F1 Lee made")
    == "4: {stray}"
  expect event_problem("1:00 play Wu\n1:00 play Lee\r1:00 play Kim")
    == "4: neither team has a player called Wu"
}

const unusual_breaks: List<Text> = ["\u{B}", "\u{C}", "\u{85}", "\u{2028}", "\u{2029}"]

const broken = "an unusual line break in the middle of a line"

test "no unusual line break hides a line, whatever is above it" {
  gap = each("", " ", "\u{2029}") + each(unusual_breaks) + each("", "\t")
  lines = sample.filter(line => not line.is_empty())
  for below in 1..lines.size {
    text = lines[..below].join("\n") + gap + lines[below..].join("\n")
    expect problem(text) == "{below}: {broken}"
  }
}

test "a comment is refused just when it has a word after an unusual line break" (picks: List<u8>) {
  pieces = unusual_breaks + [" ", "\t", "a", "é", "\u{2026}", "\u{145}"]
  chosen = picks.map(pick => Int(pick) % pieces.size)
  first_break = chosen.find_where(index => index < 5) else chosen.size
  is_refused = chosen[first_break..].any(index => index > 6)
  comment = "{each("", "\u{C} ")}#" + chosen.map(index => copy pieces[index]).join("")
  expect problem("\u{FEFF}{comment}\r\n{heading}")
    == if is_refused { "1: {broken}" } else { "it loads" }
}

test "an unusual line break is reported after a carriage return, and ahead of its line's mistakes" {
  gap = each(unusual_breaks)
  stray = "a carriage return in the middle of a line"
  expect event_problem(each("# a{gap}b\rc", "# a\rb{gap}c", "# a{gap}\rb")) == "4: {stray}"
  expect event_problem("# a{gap}b\n# c\rd") == "4: {broken}"
  expect event_problem("# a\rb\n# c{gap}d") == "4: {stray}"
  expect event_problem("1:00 play Wu{gap}1:00 play Kim") == "4: {broken}"
  expect event_problem("1:00 play Wu\n# a{gap}b") == "4: neither team has a player called Wu"
}

test "a play never swallows the next event, whatever its description and that event's time" (
  description: Text,
) {
  time = each("8:00", "08:00", "0:03.4", "00:03.4")
  event = each("foul F2 Lee personal", "free-throw F1 Lee made", "sub Kim for Lee", "play Diaz")
  words = description.chars.filter(c => not c.is_space() or c == ' ').map(c => "{c}").join("")
  play = "9:00 play Kim {words}{each("", " ", "\t")}"
  expect event_problem("9:41 foul F1 Diaz and-one\n{play}{time} {event}\n")
    == "5: two events on one line"
}

test "a description is refused just when a word that ends in a time comes before an event's word" {
  times: List<Str> = ["1:00", "shot1:00", "0:03.4", "é10:00.5", "100:00", "9:60:30", "#1:00"]
  others: List<Str> = ["shot", "1:0", "1:60", "1:00.", "1:00.45", "1:00,", "é:00", "100"]
  events: List<Str> = ["foul", "free-throw", "sub", "play"]
  first = each(times + others)
  second = each(events + ["Foul", "fouled", "period", "a foul"])
  words = "{each("", "a jump ")}{first} {second}{each("", " F1")}"
  expect event_problem("9:00 play Kim {words}")
    == if times.has(first) and events.has(second) {
      "4: two events on one line"
    } else {
      "it loads"
    }

  expect event_problem("# 9:00 play Kim {words}") == "it loads"
}

test "a player or a foul can be called by a time" {
  expect problem("home play 1:00 2:00 foul\naway A b\nperiod 1\n9:00 play 1:00 foul") == "it loads"
  expect problem("home H play\naway A b\nperiod 1\n9:00 foul 1:00 play double") == "it loads"
}
