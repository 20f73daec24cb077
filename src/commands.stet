// The lines that the scorer types.
import ./game { Game }

pub type Command = status | fouls(period: Size?) | help | quit

pub data BadCommand { message: Text }

table Verb | usage: Str       | purpose: Str {
  status   | "status"         | "show the bonus, the wrong free throws and any contradictions"
  fouls    | "fouls [PERIOD]" | "list the fouls"
  help     | "help"           | "show this list"
  quit     | "quit"           | "leave the console"
}

pub fn help_rows() -> List<List<Text>> {
  Verb.all.map(verb => [copy verb.usage, copy verb.purpose])
}

// False for the lines that have to work even if the game file can no longer be read.
pub fn needs_game(line: Str) -> Bool {
  first = line.words().first() else return false
  Verb.from_name(first.lower_ascii()) is some(verb) and verb is not :help | :quit
}

// Returns none for a blank line.
pub fn parse(game: Game, line: Str) -> Command? {
  words = line.words().list()
  first = try words.first()
  verb = Verb.from_name(first.lower_ascii())
    else fail BadCommand { message: "{first} isn't a command. Try help." }
  match (verb, words[1..]) {
    (:status, []) => :status
    (:fouls, []) => :fouls(none)
    (:fouls, [word]) => :fouls(period(game, word))
    (:help, []) => :help
    (:quit, []) => :quit
    else => fail BadCommand { message: "Usage: {verb.usage}" }
  }
}

fn period(game: Game, word: Str) -> Size {
  if word.to_int() is some(number) and 1 <= number <= game.periods { return number }
  fail BadCommand { message: "The game has no period {word}." }
}
