test "a refusal names the event that it would contradict" {
  game = game_file.parse(
    "home Hawks Diaz Tran\naway Owls Lee\nperiod 1\n9:00 sub Tran for Diaz\n8:00 foul F1 Diaz personal"
  )
  expect refusal(game, contradictions.find(game)) == """
    Refused. The amendment would contradict other events:
      Diaz (Hawks) fouls at P1 8:00 (line 5), yet went off at P1 9:00 (line 4)

    """
}
