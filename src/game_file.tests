pub const heading = "home Hawks Diaz Okafor\naway Owls Lee Kim\n"

// The line's number and the message for a file that doesn't load.
pub fn problem(text: Str) -> Text {
  _ = parse(text) catch e { return "{e.line}: {e.message}" }
  "it loads"
}

// The same, for events that start on line 4.
pub fn event_problem(events: Str) -> Text { problem("{heading}period 1\n{events}") }

test "every kind of line is read" {
  game = parse("""
    # The final
    {heading}team-foul-limit 2
    player-foul-limit 6

    period 1
    9:41 foul F1 diaz shooting2
    9:41 free-throw f1 Lee made
    9:41 free-throw F1 Lee missed
    period 2
    10:00 sub Kim for Lee
    0:03.4 play Kim three from the corner
    0:00 foul F2 Kim personal void
    """)
  diaz = Player { name: "Diaz", side: :home }
  lee = Player { name: "Lee", side: :away }
  kim = Player { name: "Kim", side: :away }
  expect game.setup.team_foul_limit == 2
    and game.setup.player_foul_limit == 6
    and game.periods() == 2
  expect game.log.fouls().map(foul => foul.charge) == [
    Charge { player: diaz, kind: :shooting_two },
    Charge { player: kim, kind: :personal, is_void: true },
  ]
  expect game.log.free_throws_for(0).map(shot => shot.is_made) == [true, false]
  expect game.plays
    == [Play { at: Stamp { line: 13, period: 2, clock: 34, stoppage: 4 }, player: kim }]
  expect game.substitutions == [
    Substitution {
      at: Stamp { line: 12, period: 2, clock: 6000, stoppage: 3 },
      enters: kim,
      leaves: lee,
    },
  ]
}

test "the limits are four and five unless the file says otherwise" {
  setup = parse(heading).setup
  expect setup.team_foul_limit == 4 and setup.player_foul_limit == 5
}

test "a byte-order mark and CR LF are accepted" {
  expect parse("\u{FEFF}{heading}period 1\n1:00 play Lee\n".replace("\n", "\r\n")).plays.size == 1
}

test "a mistake in the heading is reported with its line" {
  expect problem("") == "1: a home team and an away team have to come before period 1"
  expect problem("home Hawks Diaz\nperiod 1")
    == "2: a home team and an away team have to come before period 1"
  expect problem("{heading}home Bats Wu") == "3: there is already a line for the home team"
  expect problem("home Hawks Diaz\naway Hawks Lee") == "2: both teams are called Hawks"
  expect problem("home Hawks Diaz\naway Owls DIAZ") == "2: there are two players called DIAZ"
  expect problem("{heading}team-foul-limit {each("0", "-1", "x", "99999999999999999999")}")
    == "3: a limit is a whole number, from 1 up"
  expect problem("team-foul-limit 3\nteam-foul-limit 3") == "2: team-foul-limit is already set"
  expect problem("{heading}9:41 play Lee").starts_with("3: expected home TEAM")
}

test "events have to be in the order of the game" {
  expect problem("{heading}period 2") == "3: expected period 1"
  expect event_problem(each("period 1", "period", "period 2 3")) == "4: expected period 2"
  expect event_problem("1:00 play Lee\n1:00.1 play Lee").starts_with("5: the clock counts down")
}

test "a time has minutes, seconds and perhaps tenths" {
  time = each("9", "9:5", "9:60", ":30", "-1:30", "100:00", "0:03.", "0:03.45")
  expect event_problem("{time} play Lee").starts_with("4: expected a period, or an event")
}

test "a free throw has to name exactly one earlier foul" {
  expect event_problem("1:00 free-throw F1 Lee made\n1:00 foul F1 Diaz personal")
    == "4: no earlier foul is called F1"
  expect event_problem("1:00 foul F1 Diaz personal\n1:00 foul f1 Lee personal")
    == "5: there is already a foul called f1"
}

test "only the last word cancelled, after the outcome, cancels a free throw" {
  events = "1:00 foul cancelled Diaz personal\n1:00 free-throw cancelled Lee missed"
  ending = each("", " cancelled")
  shots = parse("{heading}period 1\n{events}{ending}").log.free_throws_for(0)
  expect shots.map(shot => (shot.is_made, shot.is_cancelled)) == [(false, ending != "")]

  for wrong in [" canceled", " void", " cancelled cancelled"] {
    expect event_problem(events + wrong)
      == "5: expected TIME free-throw LABEL PLAYER made, or missed"
  }
}

test "a mistake in an event is reported with its line" {
  expect event_problem("1:00 play Wu") == "4: neither team has a player called Wu"
  expect event_problem("1:00 foul F1 Diaz rude")
    .starts_with("4: rude isn't a kind of foul: personal")
  expect event_problem("1:00 foul F1 Diaz personal maybe")
    == "4: expected TIME foul LABEL PLAYER KIND"
  expect event_problem("1:00 free-throw F1 Lee good").starts_with("4: expected TIME free-throw")
  expect event_problem("1:00 sub Lee for {each("Lee", "Diaz")}")
    == "4: a substitution takes two players of one team"
  expect event_problem("1:00") == "4: expected foul, free-throw, play or sub after the time"
}

// One line of each kind.
pub const sample: List<Text> = [
  "# The final",
  "home Hawks Diaz Okafor",
  "away Owls Lee Kim",
  "team-foul-limit 2",
  "player-foul-limit 3",
  "",
  "period 1",
  "9:41 foul F1 Diaz and-one",
  "9:41 free-throw F1 Lee made",
  "9:00 play Kim layup",
  "8:00 sub Okafor for Diaz",
  "7:00 foul F2 Lee personal void",
]

// The words of a remark, most of which mean something in a game file.
const remark_words: List<Text> = ["hurt", "Diaz", "void", "made", "2", "#", "#4"]

test "a remark after any line is ignored or refused, and never changes the game" (picks: List<u8>) {
  remark = ["#"] + picks.map(pick => copy remark_words[Int(pick) % remark_words.size])
  gap = each(" ", "\t")
  for index, line in sample {
    var lines = copy sample
    lines[index] = line + gap + remark.join(gap)
    text = lines.join("\n")
    match line.words().list() {
      [] | ["#", ..] | [_, "play", ..] => expect parse(text).is_same_as(parse(sample.join("\n")))
      ["home" | "away", ..] =>
        expect problem(text) == "{index + 1}: a comment needs a line of its own"
      else => expect problem(text).starts_with("{index + 1}: expected ")
    }
  }
}

test "a team's line gives just its name and players, unless a word is # alone" {
  words: List<Str> = [each("Owls", "#", "#1"), each("Lee", "#", "#4"), each("Kim", "#", "##", "K#")]
  given = words[..each(1..=3)]
  text = "home Hawks Diaz\naway {given.join(" ")}"
  if given.has("#") {
    expect problem(text) == "2: a comment needs a line of its own"
  } else if given.size == 1 {
    expect problem(text).starts_with("2: expected home TEAM")
  } else {
    setup = parse(text).setup
    expect setup.away == given[0]
    expect setup.players.map((_, player) => player.name).join(" ") == "Diaz {given[1..].join(" ")}"
  }
}

test "a damaged file loads or is refused, and never panics" (position: u16, new_byte: u8?) {
  var bytes = concat([
    heading,
    "team-foul-limit 2\nperiod 1\n9:41 foul F1 Diaz and-one void\n9:41 free-throw F1 Lee made\n",
    "period 2\n0:03.4 sub Kim for Lee\n0:00 play Kim\n",
  ])
  index = Int(position) % bytes.size
  if new_byte is some(byte) { bytes[index] = byte } else { bytes.truncate(index) }
  _ = problem(bytes.utf8_lossy())
}
