// Reads the game file, whose format is in README.md.
import unicode
import ./events {
  Charge, Foul, FreeThrow, Kind, Play, Player, Side, Stamp, Substitution, parse_clock,
}
import ./game { Game, Limit, Setup, is_filed_by_name }
import ./game_clock { GameClock }
import ./hidden_events { is_unbroken, shows_as_one_line, swallows_event }

pub data BadLine { line: Size, message: Text }

// The lines above the first period.
type Heading {
  teams: Map<Side, Text> = Map(),
  players: Map<Text, Player> = Map(),
  team_foul_limit: Limit? = none,
  player_foul_limit: Limit? = none,
}
  claim is_filed_by_name(@players)

// A line that is neither blank nor a comment.
type Line { number: Size, words: List<Str> }

fn Line.error(self, message: Str) -> BadLine { BadLine { line: @number, message } }

pub fn parse(text: Str) -> Game {
  claim if succeeds { result.is_well_formed() }
  claim if succeeds {
    every at in result.stamps() { at.line < next_line(text) }
  }

  // The harm: an editor shows an event on a line of its own, and it's read as part of another.
  claim if succeeds {
    every line in text.trim_prefix("\u{FEFF}").lines() {
      shows_as_one_line(line.bytes) and is_unbroken(line.char_list())
    }
  }

  // The harm: an event is added to the end of a play's line, and is read as its description.
  claim if succeeds {
    every line in text.trim_prefix("\u{FEFF}").lines() { not swallows_event(line.words().list()) }
  }

  // The earliest mistake is reported. A line break wins a tie, since it may cause the other.
  stray = first_broken_line(text)
  game = read_game(text) catch e {
    fail if stray is some(bad) and bad.line <= e.line { bad } else { e }
  }

  if stray is some(bad) { fail bad }
  game
}

// Finds the first line that has words on both sides of a line break.
fn first_broken_line(text: Str) -> BadLine? {
  claim (result is none) == every line in lines_of(text) {
    shows_as_one_line(line.bytes) and is_unbroken(line.char_list())
  }

  for index, line in lines_of(text) {
    if hidden_events.stray_break(line) is some(what) {
      return BadLine { line: index + 1, message: "{what} in the middle of a line" }
    }
  }

  none
}

fn read_game(text: Str) -> Game {
  claim if succeeds { result.is_well_formed() }
  claim if succeeds {
    every at in result.stamps() { at.line < next_line(text) }
  }

  claim if succeeds {
    every line in lines_of(text) { not swallows_event(line.words().list()) }
  }

  lines = significant_lines(text)
  first_period = lines.find_where(line => line.words[0] == "period") else lines.size

  var heading = Heading {}
  for done, line in lines[..first_period] {
    invariant every earlier in lines[..done] { not swallows_event(earlier.words) }

    heading.read(line)
  }

  heading_end = lines.get(first_period)?.number else max(text.lines().size, 1)
  var game = Game { setup: heading.finish(heading_end) }, clock = GameClock.new()
  events = lines[first_period..]
  for done, line in events {
    invariant game.is_in_order() and is_filed_by_name(game.setup.players)
    invariant every at: Stamp { game.stamps().has(at) == clock.stamps.has(at) }
    invariant every at in clock.stamps { done > 0 and at.line <= events[done - 1].number }
    invariant every earlier in lines[..first_period + done] { not swallows_event(earlier.words) }

    if line.words[0] == "period" {
      start_period(edit clock, line)
      continue
    }

    now = parse_clock(line.words[0])
      else fail line.error("expected a period, or an event that starts with a time such as 9:41")
    at = clock.stamp(line.number, now)
      else fail line.error("the clock counts down, but this event has more time left than the last")
    add_event(edit game, line, at)
  }

  proof game_clock.order_is_ignored(clock.stamps, game.stamps())
  game.clock = clock
  game
}

// The number that a line would have if it were added at the end.
pub fn next_line(text: Str) -> Size { lines_of(text).size + 1 }

fn lines_of(text: Str) -> List<Str> { text.trim_prefix("\u{FEFF}").lines() }

fn significant_lines(text: Str) -> List<Line> {
  claim every j in 0..result.size {
    every i in 0..j { result[i].number < result[j].number }
  }

  claim every line in result { line.number < next_line(text) }
  claim every line in lines_of(text) {
    words = line.words().list()
    words.is_empty() or words[0].starts_with("#") or any kept in result { kept.words == words }
  }

  var lines = List<Line>()
  for index, line in lines_of(text) {
    invariant every earlier in lines { earlier.number <= index }

    words = line.words().list()
    if words.first() is some(word) and not word.starts_with("#") {
      lines.push(Line { number: index + 1, words })
    }
  }

  lines
}

fn Heading.read(edit self, line: Line) {
  claim if succeeds { not swallows_event(line.words) }

  match line.words {
    ["home" | "away", ..] if line.words.has("#") =>
      fail line.error("a comment needs a line of its own")
    ["home", _, _, ..] => @add_team(line, :home)
    ["away", _, _, ..] => @add_team(line, :away)
    ["team-foul-limit", word] => set_limit(edit @team_foul_limit, line, word)
    ["player-foul-limit", word] => set_limit(edit @player_foul_limit, line, word)
    else =>
      fail line.error("expected home TEAM PLAYER..., away TEAM PLAYER..., a limit or period 1")
  }
}

fn Heading.add_team(edit self, line: Line, side: Side) {
  team = line.words[1]
  if @teams.has(side) {
    fail line.error("there is already a line for the {side.name} team")
  }

  if @teams.get(side.opponent()) == team { fail line.error("both teams are called {team}") }

  @teams[side] = team
  for name in line.words[2..] {
    key = unicode.name_key(name)
    if @players.has(key) { fail line.error("there are two players called {name}") }
    @players[key] = Player { name, side }
  }
}

fn set_limit(edit limit: Limit?, line: Line, word: Str) {
  if limit is not none { fail line.error("{line.words[0]} is already set") }
  limit = Limit.of(word.parse_digits(10) else 0)
    else fail line.error("a limit is a whole number, from 1 up")
}

fn Heading.finish(self, line: Size) -> Setup {
  missing = BadLine { line, message: "a home team and an away team have to come before period 1" }
  Setup {
    home: @teams.get(:home) else fail missing,
    away: @teams.get(:away) else fail missing,
    players: @players,
    team_foul_limit: @team_foul_limit else 4,
    player_foul_limit: @player_foul_limit else 5,
  }
}

fn start_period(edit clock: GameClock, line: Line) {
  next = clock.period + 1
  if line.words.size != 2 or line.words[1] != "{next}" { fail line.error("expected period {next}") }
  clock.start_period()
}

fn add_event(edit game: Game, line: Line, at: Stamp) {
  proved require game.is_in_order(), every earlier in game.stamps() { earlier.line < at.line }

  claim identical(game.clock, old game.clock) and identical(game.setup, old game.setup)
  claim if succeeds { game.is_in_order() }
  claim if succeeds {
    every other: Stamp {
      game.stamps().has(other) == (other == at or (old game).stamps().has(other))
    }
  }

  claim if succeeds { not swallows_event(line.words) }

  // A free throw is linked to the foul that its line names, and the earlier ones keep their links.
  spec shots = (old game).log.all_free_throws().size
  claim every index in 0..shots { game.log.foul_of(index) == (old game).log.foul_of(index) }
  claim if succeeds and line.words[1..] is ["free-throw", label, ..] {
    game.log.find(label) is some(foul) and game.log.foul_of(shots) == game.log.position_of(foul)
  }

  match line.words[1..] {
    ["foul", label, name, kind] | ["foul", label, name, kind, "void"] => {
      charge = Charge {
        player: player(game, line, name),
        kind: Kind.from_word(kind)
          else fail line.error("{kind} isn't a kind of foul: {Kind.words().join(", ")}"),
        is_void: line.words.last() == "void",
      }

      if not game.log.add_foul(Foul { label, at, charge }) {
        fail line.error("there is already a foul called {label}")
      }
    }
    ["free-throw", label, name, outcome] | ["free-throw", label, name, outcome, "cancelled"]
        if outcome is "made" | "missed" => {
      foul = game.log.find(label) else fail line.error("no earlier foul is called {label}")
      shooter = player(game, line, name)
      game.log.add_free_throw(foul, FreeThrow {
        at,
        shooter,
        is_made: outcome == "made",
        is_cancelled: line.words.last() == "cancelled",
      })
    }
    ["play", name, ..] => {
      play = Play { at, player: player(game, line, name) }
      if hidden_events.has_event(line.words[3..]) { fail line.error("two events on one line") }
      game.plays.push(play)
    }
    ["sub", entering, "for", leaving] => {
      enters = player(game, line, entering)
      leaves = player(game, line, leaving)
      if enters.side != leaves.side or enters == leaves {
        fail line.error("a substitution takes two players of one team")
      }

      game.substitutions.push(Substitution { at, enters, leaves })
    }
    ["foul", ..] => fail line.error("expected TIME foul LABEL PLAYER KIND")
    ["free-throw", ..] => fail line.error("expected TIME free-throw LABEL PLAYER made, or missed")
    ["play", ..] => fail line.error("expected TIME play PLAYER")
    ["sub", ..] => fail line.error("expected TIME sub PLAYER for PLAYER")
    else => fail line.error("expected foul, free-throw, play or sub after the time")
  }
}

fn player(game: Game, line: Line, name: Str) -> Player {
  game.setup.find_player(name) else fail line.error("neither team has a player called {name}")
}
