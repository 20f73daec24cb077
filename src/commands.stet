// The lines that the scorer types.
import idmap { Id }
import unicode
import extra/term_ui { Completions }
import ./change { Change }
import ./events { Foul, Kind, Player, parse_clock }
import ./game { Game }
import ./remedy { LateShot }

pub type Command = change(Id<Foul>, Change) | status | fouls(period: Size?) | points | help | quit

pub data BadCommand { message: Text }

table Verb  | usage: Str                           | purpose: Str {
  charge    | "charge FOUL PLAYER [KIND]"          | "charge a foul to another player, of either team"
  kind      | "kind FOUL KIND"                     | "change what kind of foul it was"
  void      | "void FOUL"                          | "it was never a foul"
  restore   | "restore FOUL"                       | "a void foul was a foul after all"
  delete    | "delete FOUL"                        | "take out a foul that was typed by mistake"
  cancel    | "cancel FOUL"                        | "cancel a foul's wrongly awarded free throws"
  reinstate | "reinstate FOUL"                     | "reinstate a foul's cancelled free throws"
  shoot     | "shoot FOUL PLAYER made|missed TIME" | "record a wrongly missed free throw that was shot late"
  status    | "status"                             | "show the bonus, the wrong free throws and any contradictions"
  fouls     | "fouls [PERIOD]"                     | "list the fouls"
  points    | "points"                             | "show the points to cancel, those cancelled and the shots owed"
  help      | "help"                               | "show this list"
  quit      | "quit"                               | "leave the console"
}

pub fn help() -> Text {
  unicode.format_table(Verb.all.map(verb => [copy verb.usage, copy verb.purpose]), [])
    + "A KIND is one of: {Kind.words().join(", ")}\n"
}

// False for the lines that have to work even if the game file can no longer be read.
pub fn needs_game(line: Str) -> Bool {
  first = line.words().first() else return false
  Verb.from_name(first.lower_ascii()) is some(verb) and verb is not :help | :quit
}

// Returns none for a blank line.
pub fn parse(game: Game, line: Str) -> Command? {
  proved require game.is_well_formed()

  // A line is read as a change just when it asks for that one.
  claim every foul: Id<Foul>, change: Change {
    (succeeds and result == :change(foul, change)) == asks_for(game, line, foul, change)
  }

  words = line.words().list()
  first = try words.first()
  verb = Verb.from_name(first.lower_ascii())
    else fail BadCommand { message: "{first} isn't a command. Try help." }
  match (verb, words[1..]) {
    (:charge, [label, name]) =>
      :change(foul(game, label), :amendment(:charge(player(game, name), none)))
    (:charge, [label, name, word]) =>
      :change(foul(game, label), :amendment(:charge(player(game, name), kind(word))))
    (:kind, [label, word]) => :change(foul(game, label), :amendment(:kind(kind(word))))
    (:void, [label]) => :change(foul(game, label), :amendment(:void))
    (:restore, [label]) => :change(foul(game, label), :amendment(:restore))
    (:delete, [label]) => :change(foul(game, label), :deletion)
    (:cancel, [label]) => :change(foul(game, label), :remedy(:cancel))
    (:reinstate, [label]) => :change(foul(game, label), :remedy(:reinstate))
    (:shoot, [label, name, outcome, time])
      if outcome.lower_ascii() is "made" | "missed" and parse_clock(time) is some(clock) => :change(
        foul(game, label),
        :remedy(:shoot(LateShot {
          shooter: player(game, name),
          is_made: outcome.lower_ascii() == "made",
          clock,
        })),
      )
    (:status, []) => :status
    (:fouls, []) => :fouls(none)
    (:fouls, [word]) => :fouls(period(game, word))
    (:points, []) => :points
    (:help, []) => :help
    (:quit, []) => :quit
    else => fail BadCommand { message: "Usage: {verb.usage}" }
  }
}

pub spec fn asks_for(game: Game, line: Str, foul: Id<Foul>, change: Change) -> Bool {
  words = line.words().list()
  if words.size < 2 or not game.log.has(foul) { return false }

  verb = words[0].lower_ascii()
  is_same_name(game.log.foul(foul).label, words[1]) and match change {
    :amendment(:charge(player, none)) =>
      verb == "charge" and words.size == 3 and names(game, words[2], player)
    :amendment(:charge(player, some(kind))) => verb == "charge"
      and words.size == 4
      and names(game, words[2], player)
      and kind.word == words[3].lower_ascii()
    :amendment(:kind(kind)) =>
      verb == "kind" and words.size == 3 and kind.word == words[2].lower_ascii()
    :amendment(:void) => verb == "void" and words.size == 2
    :amendment(:restore) => verb == "restore" and words.size == 2
    :remedy(:cancel) => verb == "cancel" and words.size == 2
    :remedy(:reinstate) => verb == "reinstate" and words.size == 2
    :remedy(:shoot(late)) => verb == "shoot"
      and words.size == 5
      and names(game, words[2], late.shooter)
      and words[3].lower_ascii() == (if late.is_made { "made" } else { "missed" })
      and parse_clock(words[4]) == late.clock
    :deletion => verb == "delete" and words.size == 2
  }
}

spec fn names(game: Game, word: Str, player: Player) -> Bool {
  is_same_name(player.name, word) and any _, listed in game.setup.players { listed == player }
}

spec fn is_same_name(a: Str, b: Str) -> Bool { unicode.name_key(a) == unicode.name_key(b) }

fn foul(game: Game, label: Str) -> Id<Foul> {
  game.log.find(label) else fail BadCommand { message: "No foul is called {label}. Try fouls." }
}

fn player(game: Game, name: Str) -> Player {
  game.setup.find_player(name)
    else fail BadCommand { message: "Neither team has a player called {name}." }
}

fn kind(word: Str) -> Kind {
  Kind.from_word(word.lower_ascii())
    else fail BadCommand { message: "{word} isn't a kind of foul: {Kind.words().join(", ")}" }
}

fn period(game: Game, word: Str) -> Size {
  if word.to_int() is some(number) and 1 <= number <= game.periods() { return number }
  fail BadCommand { message: "The game has no period {word}." }
}

// What Tab offers for the word that `typed` ends in.
pub fn complete(game: Game, typed: Str) -> Completions {
  (before, partial) = match typed.cut_last(' ') {
    (before, some(partial)) => (before, partial)
    (partial, none) => ("", partial)
  }

  prefix = unicode.name_key(partial)
  Completions {
    start: typed.size - partial.size,
    candidates: next_words(game, before.words().list())
      .filter(word => unicode.name_key(word).starts_with(prefix)),
  }
}

fn next_words(game: Game, words: [Str]) -> List<Text> {
  first = words.first() else return Verb.all.map(verb => copy verb.name)
  verb = Verb.from_name(first.lower_ascii()) else return []
  match (verb, words.size) {
    (:charge | :kind | :void | :restore | :delete | :cancel | :reinstate | :shoot, 1) =>
      game.log.fouls().map(foul => foul.label)
    (:charge | :shoot, 2) => game.setup.players.map((_, player) => player.name)
    (:charge, 3) | (:kind, 2) => Kind.words()
    (:shoot, 3) => ["made", "missed"]
    else => []
  }
}
