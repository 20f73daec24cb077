import ./game_file
import ./games { short_game }

fn amend(game: Game, label: Str, amendment: Amendment) -> Game {
  id = game.log.find(label) else panic("the test names one of its fouls")
  propose(game, id, amendment.applied_to(game.log.foul(id).charge))
}

// The lines that the amendment would contradict.
fn refused_at(game: Game, label: Str, amendment: Amendment) -> List<Int> {
  _ = amend(game, label, amendment) catch e {
    return e.contradictions.map(contradiction => Int(contradiction.at.line))
  }

  []
}

fn to_hawk(name: Str) -> Amendment { :charge(Player { name, side: :home }, none) }

test "a foul moves to the other team, and the counts follow" {
  game = amend(game_file.parse(short_game(["9:00 foul F1 Lee offensive"])), "F1", to_hawk("Diaz"))
  expect game.log.fouls()[0].charge.kind == :offensive
  expect game.bonus().tally(1, :home).fouls == 1 and game.bonus().tally(1, :away).fouls == 0
}

test "a player can't be fouled out and then appear" {
  game = game_file.parse(short_game([
    "9:00 foul F1 Diaz personal",
    "8:00 foul F2 Lee personal",
    "7:00 foul F3 Diaz personal void",
    "6:00 foul F4 Diaz bench",
    "5:00 play Diaz",
    "4:00 foul F5 Lee personal",
  ]))
  expect refused_at(game, "F2", to_hawk("Diaz")) == [9]
  expect refused_at(game, "F3", :restore) == [9]
  expect refused_at(game, "F4", :kind(:technical)) == [9]
  expect refused_at(game, "F5", to_hawk("Diaz")).is_empty()
}

test "a foul can't go to a player who is already out, or on the bench" {
  out = game_file.parse(short_game([
    "9:00 foul F1 Diaz personal",
    "8:00 foul F2 Diaz personal",
    "7:00 foul F3 Lee personal",
  ]))
  expect refused_at(out, "F3", to_hawk("Diaz")) == [7]

  benched = game_file.parse(short_game(["9:00 foul F1 Diaz personal", "8:00 sub Okafor for Diaz"]))
  expect refused_at(benched, "F1", to_hawk("Okafor")) == [5]
}

test "a game that contradicts itself can be mended a step at a time, but not made worse" {
  game = game_file.parse(short_game([
    "9:00 foul F1 Diaz personal",
    "8:00 foul F2 Diaz personal",
    "7:00 foul F3 Diaz personal",
    "6:00 play Diaz",
    "5:00 foul F4 Lee personal",
  ]))
  expect refused_at(game, "F4", to_hawk("Diaz")) == [9]

  better = amend(game, "F1", :void)
  expect contradictions.find(better).size == 1
  expect contradictions.find(amend(better, "F2", to_hawk("Okafor"))).is_empty()
}

test "two players' fouls can be swapped by voiding one first" {
  game = game_file.parse(short_game([
    "9:00 foul F1 Diaz personal",
    "8:00 foul F2 Okafor personal",
    "7:00 play Diaz",
    "7:00 play Okafor",
  ]))
  expect refused_at(game, "F1", to_hawk("Okafor")) == [8]

  swapped = amend(amend(amend(game, "F1", :void), "F2", to_hawk("Diaz")), "F1", to_hawk("Okafor"))
  expect swapped.log.fouls().map(foul => (foul.charge.player.name, foul.charge.is_void))
    == [("Okafor", false), ("Diaz", false)]
}
