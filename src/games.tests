// Game files that several tests start from.

pub const final: Str = embed "../examples/final.game"

// F1's free throw is wrongly awarded, F2's is cancelled, and F3's is wrongly missed.
pub const three_wrongs: Str = """
  home Hawks Diaz
  away Owls Lee
  period 1
  9:00 foul F1 Diaz personal
  9:00 free-throw F1 Lee made
  8:00 foul F2 Diaz and-one
  8:00 free-throw F2 Lee missed cancelled
  7:00 foul F3 Diaz and-one

  """

// The events of a game that starts with this are on line 5 and below.
pub const low_limit_heading: Str = """
  home Hawks Diaz Novak Tran
  away Owls Lee Kim Moss
  team-foul-limit 2
  period 1

  """

// A game in which two fouls put a player out. Its events start on line 5.
pub fn short_game(events: [Str]) -> Text {
  heading = "home Hawks Diaz Okafor Novak Tran\naway Owls Lee Kim\nplayer-foul-limit 2\nperiod 1\n"
  heading + events.join("\n") + "\n"
}
