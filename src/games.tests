// Game files that several tests start from.

pub const final: Str = embed "../examples/final.game"

// F1's free throw is wrongly awarded, F2's is cancelled, and F3's is wrongly missed.
pub const three_wrongs: Str = """
  home Hawks Diaz
  away Owls Lee
  period 1
  9:00 foul F1 Diaz personal
  9:00 free-throw F1 Lee made
  8:00 foul F2 Diaz and-one
  8:00 free-throw F2 Lee missed cancelled
  7:00 foul F3 Diaz and-one

  """

// A yes to `line` turns `game` into `changed`. Typing the line again then gets `repeated`.
pub data SavingCommand { game: Text, line: Text, changed: Text, repeated: Text }

// Every way of saving.
pub const changes: List<SavingCommand> = [
  SavingCommand {
    game: three_wrongs,
    line: "void F3",
    changed: three_wrongs.replace("F3 Diaz and-one", "F3 Diaz and-one void"),
    repeated: "F3 is already recorded that way.",
  },
  SavingCommand {
    game: three_wrongs,
    line: "cancel F1",
    changed: three_wrongs.replace("Lee made", "Lee made cancelled"),
    repeated: "F1 has no wrongly awarded free throw.",
  },
  SavingCommand {
    game: three_wrongs,
    line: "reinstate F2",
    changed: three_wrongs.replace(" cancelled", ""),
    repeated: "F2 has no cancelled free throw.",
  },
  SavingCommand {
    game: three_wrongs,
    line: "shoot F3 Lee made 1:15",
    changed: three_wrongs + "1:15 free-throw F3 Lee made\n",
    repeated: "F3 has no wrongly missed free throw.",
  },
  SavingCommand {
    game: three_wrongs,
    line: "delete F3",
    changed: three_wrongs.replace("7:00 foul F3 Diaz and-one\n", ""),
    repeated: "No foul is called F3.",
  },

  // In this game, F3 has lines below it.
  SavingCommand {
    game: final,
    line: "void F3",
    changed: final.replace("F3 Novak personal", "F3 Novak personal void"),
    repeated: "F3 is already recorded that way.",
  },
  SavingCommand {
    game: final,
    line: "delete F3",
    changed: final.replace("7:12 foul F3 Novak personal\n", ""),
    repeated: "No foul is called F3.",
  },
]

// The events of a game that starts with this are on line 5 and below.
pub const low_limit_heading: Str = """
  home Hawks Diaz Novak Tran
  away Owls Lee Kim Moss
  team-foul-limit 2
  period 1

  """

// A game in which two fouls put a player out. Its events start on line 5.
pub fn short_game(events: [Str]) -> Text {
  heading = "home Hawks Diaz Okafor Novak Tran\naway Owls Lee Kim\nplayer-foul-limit 2\nperiod 1\n"
  heading + events.join("\n") + "\n"
}
