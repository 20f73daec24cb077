// A game: its teams, its limits and its events.
import unicode
import ./bonus { Bonus }
import ./events { Play, Player, Side, Substitution }
import ./foul_log { FoulLog }

pub type Limit = Int where it >= 1

pub data Setup {
  home: Text,
  away: Text,
  players: Map<Text, Player>,  // by `unicode.name_key`
  team_foul_limit: Limit,      // the fouls that a team may commit in a period without penalty
  player_foul_limit: Limit,    // the fouls that put a player out of the game
}

pub fn Setup.team(self, side: Side) -> Str {
  if side is :home { @home } else { @away }
}

pub fn Setup.find_player(self, name: Str) -> Player? { @players.get(unicode.name_key(name)) }

pub data Game {
  setup: Setup,
  periods: Size = 0,
  log: FoulLog = FoulLog.new(),
  plays: List<Play> = [],
  substitutions: List<Substitution> = [],
}

pub fn Game.bonus(self) -> Bonus { bonus.count(@log.fouls(), @setup.team_foul_limit) }
