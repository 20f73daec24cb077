import ./events { Kind, Player, Stamp }

fn foul(period: Size, side: Side, kind: Kind = :personal, is_void: Bool = false) -> Foul {
  Foul {
    label: "F",
    at: Stamp { line: 1, period, clock: 0 },
    charge: Charge { player: Player { name: "P", side }, kind, is_void },
  }
}

fn shots(fouls: [Foul], limit: Int) -> List<Int> {
  count(fouls, limit).rulings.map(ruling => Int(ruling.shots))
}

test "the fourth team foul starts the bonus, and the fifth is the first to cost free throws" {
  fouls = List.filled(6, foul(1, :home))
  expect shots(fouls, 4) == [0, 0, 0, 0, 2, 2]
  expect count(fouls, 4).tally(1, :home) == Tally { fouls: 6, limit_reached_by: 3 }
  expect count(fouls[..3], 4).tally(1, :home) == Tally { fouls: 3 }
}

test "each team has its own count, which starts again in each period" {
  expect shots([foul(1, :home), foul(1, :away), foul(1, :home), foul(2, :home)], 1) == [0, 0, 2, 0]
}

test "void fouls and bench technicals aren't team fouls" {
  fouls = [foul(1, :home, :flagrant, is_void: true), foul(1, :home, :bench), foul(1, :home)]
  expect shots(fouls, 1) == [0, 1, 0]
}

test "an offensive foul counts, but costs nothing even in the bonus" {
  expect shots([foul(1, :home, :offensive), foul(1, :home, :offensive), foul(1, :home)], 1)
    == [0, 0, 2]
}

test "a game with no fouls has no bonus" { expect count([], 4).tally(1, :away) == Tally {} }
