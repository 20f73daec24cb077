import ./game_file

const game_text = """
  home Hawks Diaz Okafor
  away Owls Lee
  period 1
  9:00 foul F1 Diaz and-one
  9:00 free-throw F1 Lee made
  8:30 foul F2 Diaz personal
  8:00 foul F3 Diaz technical
  8:00 free-throw F3 Lee missed
  7:30 play Lee
  7:00 sub Okafor for Diaz

  """

fn without_f2() -> Text { game_text.replace("8:30 foul F2 Diaz personal\n", "") }

test "a game lacks only the foul whose line was taken out" {
  position = each(0..3)
  expect lacks_only(game_file.parse(game_text), game_file.parse(without_f2()), position)
    == (position == 1)
}

test "a game that differs in any other part doesn't lack only that foul" {
  (was, now) = each(
    ("Hawks", "Bats"),
    ("for Diaz\n", "for Diaz\nperiod 2\n"),
    ("8:00 foul", "8:30 foul F2 Diaz personal\n8:00 foul"),
    ("8:00 foul", "\n8:00 foul"),
    ("F1 Diaz", "F1 Okafor"),
    ("F3", "F2"),
    ("missed", "missed cancelled"),
    ("free-throw F3", "free-throw F1"),
    ("play Lee", "play Diaz"),
    ("7:30", "7:29"),
    ("Okafor for Diaz", "Diaz for Okafor"),
    ("7:00 sub Okafor for Diaz\n", ""),
  )
  after = game_file.parse(without_f2().replace(was, now))
  expect not lacks_only(game_file.parse(game_text), after, 1)
}

test "a deleted foul's free throw can't pass to the foul that takes its place" {
  before = game_file.parse(game_text.replace("free-throw F3", "free-throw F2"))
  expect not lacks_only(before, game_file.parse(without_f2()), 1)
}
