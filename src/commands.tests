import ./game_file

fn sample() -> Game {
  game_file.parse(
    "home Hawks Diaz Díaz Okafor\naway Owls Lee\nperiod 1\n9:00 foul F1 Diaz personal\n8:00 foul F2 Lee personal"
  )
}

fn problem(line: Str) -> Text {
  game = sample()
  _ = parse(game, line) catch e { return e.message }
  "it's a command"
}

test "a command may have any spacing and case" {
  expect parse(sample(), "  FOULS\t1 ") == :fouls(1)
  expect parse(sample(), " ") is none
}

test "a mistyped command says what's wrong" {
  expect problem("dunk") == "dunk isn't a command. Try help."
  expect problem("fouls 1 2") == "Usage: fouls [PERIOD]"
  expect problem("points 1") == "Usage: points"
  period = each("0", "2", "x", "99999999999999999999")
  expect problem("fouls {period}") == "The game has no period {period}."
}

test "each amendment names a foul, and how to amend it" {
  game = sample()
  id = game.log.find("F2") else panic("the sample has F2")
  okafor = Player { name: "Okafor", side: :home }
  expect parse(game, "charge f2 okafor") == :change(id, :amendment(:charge(okafor, none)))
  expect parse(game, "charge F2 Okafor And-One")
    == :change(id, :amendment(:charge(okafor, :and_one)))
  expect parse(game, "kind F2 shooting3") == :change(id, :amendment(:kind(:shooting_three)))
  expect parse(game, "void F2") == :change(id, :amendment(:void))
  expect parse(game, "restore F2") == :change(id, :amendment(:restore))
}

test "cancelling and reinstating each name one foul" {
  game = sample()
  id = game.log.find("F2") else panic("the sample has F2")
  expect parse(game, "Cancel f2") == :change(id, :remedy(:cancel))
  expect parse(game, "reinstate F2") == :change(id, :remedy(:reinstate))

  verb = each("cancel", "reinstate")
  expect problem("{verb} {each("", "F3 F1")}") == "Usage: {verb} FOUL"
  expect problem("{verb} F3") == "No foul is called F3. Try fouls."
  expect complete(game, verb[..3]).candidates == [copy verb]
  expect complete(game, "{verb} ").candidates == ["F1", "F2"]
}

test "deleting names one foul" {
  game = sample()
  id = game.log.find("F2") else panic("the sample has F2")
  expect parse(game, "Delete f2") == :change(id, :deletion)
  expect problem("delete {each("", "F3 F1")}") == "Usage: delete FOUL"
  expect complete(game, "d").candidates == ["delete"]
  expect complete(game, "delete ").candidates == ["F1", "F2"]
  expect complete(game, "delete F1 ").candidates.is_empty()
}

test "shooting names a foul, a player, an outcome and a time" {
  game = sample()
  id = game.log.find("F2") else panic("the sample has F2")
  shooter = Player { name: "Okafor", side: :home }
  expect parse(game, "shoot f2 okafor MADE 01:15")
    == :change(id, :remedy(:shoot(LateShot { shooter, is_made: true, clock: 750 })))
  expect parse(game, "shoot F2 Okafor missed 0:03.4")
    == :change(id, :remedy(:shoot(LateShot { shooter, is_made: false, clock: 34 })))

  rest = each("made", "made 1:15 cancelled", "scored 1:15", "made 1:60", "made 75", "1:15 made")
  expect problem("shoot F3 Wu {rest}") == "Usage: shoot FOUL PLAYER made|missed TIME"
  expect complete(game, "sh").candidates == ["shoot"]
  expect complete(game, "shoot ").candidates == ["F1", "F2"]
  expect complete(game, "shoot F2 o").candidates == ["Okafor"]
  expect complete(game, "shoot F2 Okafor m").candidates == ["made", "missed"]
  expect complete(game, "shoot F2 Okafor made ").candidates.is_empty()
}

test "an amendment has to name a real foul, player and kind" {
  expect problem("void F3") == "No foul is called F3. Try fouls."
  expect problem("charge F1 Wu") == "Neither team has a player called Wu."
  expect problem("kind F1 rude").starts_with("rude isn't a kind of foul: personal, ")
  expect problem("void F1 F2") == "Usage: void FOUL"
}

test "Tab completes a command, a foul, a player and a kind" {
  game = sample()
  expect complete(game, "ch") == Completions { start: 0, candidates: ["charge"] }
  expect complete(game, "void ") == Completions { start: 5, candidates: ["F1", "F2"] }
  expect complete(game, "charge F1  d") == Completions { start: 11, candidates: ["Diaz", "Díaz"] }
  expect complete(game, "charge F1 DÍ").candidates == ["Díaz"]
  expect complete(game, "charge F1 Díaz sh")
    == Completions { start: 16, candidates: ["shooting2", "shooting3"] }
  expect complete(game, "kind F1 t").candidates == ["technical"]
  expect complete(game, each("void F1 ", "dunk ")).candidates.is_empty()
}

test "any line can be parsed or refused, and completed" (line: Text) {
  _ = problem(line)
  expect complete(sample(), line).start <= line.size
}
