import ./game_file

test "the status has the bonus, each wrong free throw and each contradiction" {
  game = game_file.parse("""
    home Hawks Diaz Okafor
    away Owls Lee
    team-foul-limit 1
    player-foul-limit 2
    period 1
    9:00 foul F1 Diaz personal
    9:00 free-throw F1 Lee made
    9:00 free-throw F1 Lee missed
    0:03.4 foul F2 Diaz personal
    0:03.4 free-throw F2 Lee made
    period 2
    10:00 foul F3 Okafor offensive
    8:05 sub Okafor for Diaz
    """)
  expect status(game) == """
    Period  Team   Fouls  In the bonus
    1       Hawks  2      no
    1       Owls   0      after F1 at 9:00
    2       Hawks  1      no
    2       Owls   0      after F3 at 10:00
    Free throws: 2 wrongly awarded, 1 wrongly missed
      F1  P1 9:00    wrongly awarded  Lee (Owls), scored
      F1  P1 9:00    wrongly awarded  Lee (Owls), didn't score
      F2  P1 0:03.4  wrongly missed   Owls, shot 2
    Contradiction: Okafor (Hawks) fouls at P2 10:00 (line 12), yet only comes on at P2 8:05 (line 13)
    Contradiction: Diaz (Hawks) fouls out at P1 0:03.4 (line 9), yet appears at P2 8:05 (line 13)

    """
}
