import ./game_file

fn sample() -> Game {
  game_file.parse(
    "home Hawks Diaz Díaz Okafor\naway Owls Lee\nperiod 1\n9:00 foul F1 Diaz personal\n8:00 foul F2 Lee personal"
  )
}

fn problem(line: Str) -> Text {
  game = sample()
  _ = parse(game, line) catch e { return e.message }
  "it's a command"
}

test "a command may have any spacing and case" {
  expect parse(sample(), "  FOULS\t1 ") == :fouls(1)
  expect parse(sample(), " ") is none
}

test "a mistyped command says what's wrong" {
  expect problem("dunk") == "dunk isn't a command. Try help."
  expect problem("fouls 1 2") == "Usage: fouls [PERIOD]"
  period = each("0", "2", "x", "99999999999999999999")
  expect problem("fouls {period}") == "The game has no period {period}."
}
