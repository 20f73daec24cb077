// A game: its teams, its limits and its events.
import unicode
import ./bonus { Bonus }
import ./events { Play, Player, Side, Stamp, Substitution }
import ./foul_log { FoulLog }
import ./game_clock { GameClock }

pub type Limit = Int where it >= 1

pub data Setup {
  home: Text,
  away: Text,
  players: Map<Text, Player>,  // by `unicode.name_key`
  team_foul_limit: Limit,      // the fouls that a team may commit in a period without penalty
  player_foul_limit: Limit,    // the fouls that put a player out of the game
}

pub fn Setup.team(self, side: Side) -> Str {
  if side is :home { @home } else { @away }
}

pub fn Setup.find_player(self, name: Str) -> Player? { @players.get(unicode.name_key(name)) }

pub spec fn is_filed_by_name(players: Map<Text, Player>) -> Bool {
  every key, player in players { key == unicode.name_key(player.name) }
}

pub data Game {
  setup: Setup,
  clock: GameClock = GameClock.new(),  // as it stands at the end of the file
  log: FoulLog = FoulLog.new(),
  plays: List<Play> = [],
  substitutions: List<Substitution> = [],
}

pub fn Game.periods(self) -> Size { @clock.period }

// When each of the game's events happened, in no particular order.
pub spec fn Game.stamps(self) -> [Stamp] {
  @log.fouls().map(foul => foul.at)
    + @log.all_free_throws().map(shot => shot.at)
    + @plays.map(play => play.at)
    + @substitutions.map(sub => sub.at)
}

// What the rules rely on, and the reader of the game file guarantees.
pub spec fn Game.is_well_formed(self) -> Bool {
  game_clock.keeps_time(@stamps())
    and @is_in_order()
    and is_filed_by_name(@setup.players)
    and every at: Stamp { @stamps().has(at) == @clock.stamps.has(at) }
}

// The lists whose order matters follow the lines of the file, and nobody replaces themselves.
pub spec fn Game.is_in_order(self) -> Bool {
  rising(@log.fouls().map(foul => foul.at))
    and rising(@log.all_free_throws().map(shot => shot.at))
    and rising(@substitutions.map(sub => sub.at))
    and every sub in @substitutions { sub.enters != sub.leaves }
}

spec fn rising(stamps: [Stamp]) -> Bool {
  every j in 0..stamps.size {
    every i in 0..j { stamps[i].line < stamps[j].line }
  }
}

// No two free throws are equal, so each can be told by its value.
pub proof fn links_by_value(game: Game, position: Int) {
  require game.is_in_order()

  claim every index, shot in game.log.all_free_throws() {
    game.log.linked_to(position).has(shot) == (game.log.foul_of(index) == position)
  } by {
    shots = game.log.all_free_throws()
    prove every other in 0..shots.size {
      if shots[other] == shot { other == index }
    }
  }
}

// A game has no `==`, because its log and its clock have none.
pub fn Game.is_same_as(self, other: Game) -> Bool {
  Game { setup, clock, log, plays, substitutions } = other
  @setup == setup
    and @clock.is_same_as(clock)
    and @log.is_same_as(log)
    and @plays == plays
    and @substitutions == substitutions
}

pub fn Game.bonus(self) -> Bonus { bonus.count(@log.fouls(), @setup.team_foul_limit) }
