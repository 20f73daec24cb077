import ./game_file

test "the status has the bonus, each wrong free throw and each contradiction" {
  game = game_file.parse("""
    home Hawks Diaz Okafor
    away Owls Lee
    team-foul-limit 1
    player-foul-limit 2
    period 1
    9:00 foul F1 Diaz personal
    9:00 free-throw F1 Lee made
    9:00 free-throw F1 Lee missed
    0:03.4 foul F2 Diaz personal
    0:03.4 free-throw F2 Lee made
    period 2
    10:00 foul F3 Okafor offensive
    8:05 sub Okafor for Diaz
    """)
  expect status(game) == """
    Period  Team   Fouls  In the bonus
    1       Hawks  2      no
    1       Owls   0      after F1 at 9:00
    2       Hawks  1      no
    2       Owls   0      after F3 at 10:00
    Free throws: 2 wrongly awarded, 1 wrongly missed
      F1  P1 9:00    wrongly awarded  Lee (Owls), scored
      F1  P1 9:00    wrongly awarded  Lee (Owls), didn't score
      F2  P1 0:03.4  wrongly missed   Owls, shot 2
    Contradiction: Okafor (Hawks) fouls at P2 10:00 (line 12), yet only comes on at P2 8:05 (line 13)
    Contradiction: Diaz (Hawks) fouls out at P1 0:03.4 (line 9), yet appears at P2 8:05 (line 13)

    """
}

test "the list of fouls has each one's count, its free throws, and who fouls out" {
  game = game_file.parse("""
    home Hawks Diaz
    away Owls Lee
    team-foul-limit 1
    player-foul-limit 2
    period 1
    9:00 foul F1 Diaz personal
    8:00 foul F2 Lee and-one void
    8:00 free-throw F2 Diaz made
    7:00 foul F3 Diaz personal
    period 2
    """)
  expect fouls(game, each(none, some(1))) == """
    Foul  Time     Player        Kind           Team foul  Due  Shot
    F1    P1 9:00  Diaz (Hawks)  personal       1          0    0
    F2    P1 8:00  Lee (Owls)    and-one, void  -          0    1
    F3    P1 7:00  Diaz (Hawks)  personal       2          2    0     fouls out

    """
  expect fouls(game, 2) == "No fouls.\n"
}

test "a period's list leaves out the fouls of earlier and later periods" {
  game = game_file.parse("""
    home Hawks Diaz
    away Owls Lee
    period 1
    9:00 foul F1 Diaz personal
    period 2
    9:00 foul F2 Diaz personal
    period 3
    9:00 foul F3 Diaz personal
    """)
  expect fouls(game, 2) == """
    Foul  Time     Player        Kind      Team foul  Due  Shot
    F2    P2 9:00  Diaz (Hawks)  personal  1          0    0

    """
}

test "points go to the shooter's team, and only for free throws that scored" {
  game = game_file.parse("""
    away Owls Lee
    home Hawks Diaz
    period 1
    9:00 foul F1 Diaz shooting3
    9:00 free-throw F1 Diaz made
    9:00 free-throw F1 Diaz made
    9:00 free-throw F1 Diaz missed
    9:00 free-throw F1 Lee made cancelled
    9:00 free-throw F1 Lee missed cancelled
    8:00 foul F2 Lee and-one
    8:00 free-throw F2 Diaz made
    """)
  expect points_table(game) == """
    Team   Points to cancel  Points cancelled  Shots owed
    Hawks  2                 0                 0
    Owls   0                 1                 3

    """
}

test "a preview has what changes in the bonus, the free throws and who fouls out" {
  text = """
    home Hawks Diaz
    away Owls Lee
    team-foul-limit 1
    player-foul-limit 2
    period 1
    9:00 foul F1 Lee technical
    8:00 foul F2 Diaz personal
    7:00 foul F3 Diaz personal
    7:00 free-throw F3 Lee made
    """
  amended = game_file.parse(text.replace("F2 Diaz", "F2 Lee"))
  change = Change.amendment(:charge(Player { name: "Lee", side: :away }, none))
  expect preview(game_file.parse(text), amended, 1, change) == """
    F2 at P1 8:00: Diaz (Hawks), personal -> Lee (Owls), personal
    Period  Team   Fouls   In the bonus
    1       Hawks  2 -> 1  after F1 at 9:00
    1       Owls   1 -> 2  after F2 at 8:00 -> after F3 at 7:00
    Free throws: 1 wrongly awarded, 3 wrongly missed
      F1  P1 9:00  wrongly missed   Hawks, shot 1       (as before)
      F2  P1 8:00  wrongly missed   Hawks, shot 1       (new)
      F2  P1 8:00  wrongly missed   Hawks, shot 2       (new)
      F3  P1 7:00  wrongly awarded  Lee (Owls), scored  (new)
    No longer wrong:
      F3  P1 7:00  wrongly missed  Owls, shot 2
    Diaz (Hawks) no longer fouls out.
    Lee (Owls) now fouls out at P1 8:00.

    """
}
