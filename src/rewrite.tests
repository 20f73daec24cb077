import ./events { Charge, Stamp }
import ./game_file { heading, next_line, parse }

test "rewriting a foul leaves the other lines and the line endings alone" {
  ending = each("\n", "\r\n")
  last = each("", "\n", "\n\n# The  end\n")
  start = "\u{FEFF}{heading}\n# A  comment\nperiod 1\n"
  text = "{start}09:41.0  foul  F1 diaz personal{last}".replace("\n", ending)
  charge = Charge { player: Player { name: "Lee", side: :away }, kind: :and_one, is_void: true }
  expect with_foul(text, Foul { ..parse(text).log.fouls()[0], charge })
    == "{start}09:41.0 foul F1 Lee and-one void{last}".replace("\n", ending)
}

test "taking a foul out removes its line and that line's ending, and no other byte" {
  above =
    "\u{FEFF}{heading}\n# 9:41 foul F1 Diaz personal\nperiod 1{each("\n", "\r\n", " \r\r\n\n")}"
  line = "{each("", "\r\t")}09:41.0  foul F1 diaz personal"
  (ending, below) = each(
    ("", ""),
    ("\r", ""),
    ("\n", ""),
    ("\r\n", ""),
    ("\n", "\n"),
    ("\n", "\r"),
    (" \r\r\n", "9:41 foul F2 Diaz personal"),
    ("\r\n", "# The  end\n"),
  )
  text = above + line + ending + below
  expect without_foul(text, parse(text).log.fouls()[0]) == above + below
}

test "cancelling adds a word to a free throw's line, and reinstating gives back the same bytes" {
  start =
    "\u{FEFF}{heading}period 1\n9:41 foul  F1 diaz personal\n\t09:41.0  free-throw f1 LEE made"
  rest = each("", "\r", " \t\u{C}", "\r\n", " \n9:41  free-throw F1 Lee made  cancelled \n")
  shots = parse(start + rest).log.free_throws_for(0)
  cancelled =
    with_cancellations(start + rest, shots.map(shot => FreeThrow { ..shot, is_cancelled: true }))
  expect cancelled == "{start} cancelled{rest}"
  expect with_cancellations(cancelled, shots) == start + rest
  expect with_cancellations("{start}\t cancelled{rest}", shots) == start + rest
}

test "a late free throw gets a line of its own at the end, with the file's line ending" {
  ending = each("\n", "\r\n")
  start = "{heading}period 1\n9:41 foul F1 Diaz and-one".replace("\n", ending)
  (last, gap) =
    each(("", ending), (ending, ""), ("\r", "\n"), ("{ending}{ending}# The end", ending))
  at = Stamp { line: next_line(start + last), period: 1, clock: 34, stoppage: 3 }
  shot = FreeThrow { at, shooter: Player { name: "Lee", side: :away }, is_made: false }
  text = with_late_shot(start + last, "F1", shot)
  expect text == "{start}{last}{gap}0:03.4 free-throw F1 Lee missed{ending}"
  expect parse(text).log.free_throws_for(0) == [shot]
}
