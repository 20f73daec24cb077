// Finds the events that contradict the fouls.
import ./events { Foul, Player, Stamp, Substitution }
import ./game { Game }

pub type Reason = fouled_out | on_bench

// The event `at` has a player who can't have been playing. `evidence` is the event that shows it:
// the player's last foul, or a substitution.
pub data Conflict { at: Stamp, player: Player, reason: Reason, evidence: Stamp }

// Two conflicts are the same one even if an amendment has changed the evidence.
pub fn Conflict.key(self) -> (Stamp, Player, Reason) { (@at, @player, @reason) }

// Returns the game's conflicts, in the order of the game.
pub fn find(game: Game) -> List<Conflict> {
  claim every i, foul in game.log.fouls() {
    if result.is_empty() and fouls_out(game.log.fouls(), i, game.setup.player_foul_limit) {
      never_appears_after(game, foul.charge.player, foul.at)
    }
  }

  (after_fouling_out(game) + fouls_from_the_bench(game)).sorted_by(conflict => conflict.at.line)
}

pub spec fn own_fouls(fouls: [Foul], player: Player) -> Int {
  fouls.count(
    foul => foul.charge.player == player
      and not foul.charge.is_void
      and foul.charge.kind is not :bench
  )
}

// True if the foul at `position` is the one that brings its player to the limit.
pub spec fn fouls_out(fouls: [Foul], position: Int, limit: Int) -> Bool {
  require 0 <= position < fouls.size

  charge = fouls[position].charge
  not charge.is_void
    and charge.kind is not :bench
    and own_fouls(fouls[..position], charge.player) == limit - 1
}

pub spec fn never_appears_after(game: Game, player: Player, at: Stamp) -> Bool {
  (every play in game.plays {
    if play.player == player { play.at.line <= at.line }
  })
    and (every shot in game.log.all_free_throws() {
      if shot.shooter == player { shot.at.line <= at.line }
    })
    and (every foul in game.log.fouls() {
      if foul.charge.player == player and foul.charge.counts() { foul.at.line <= at.line }
    })
    and (every sub in game.substitutions {
      if sub.enters == player { sub.at.line <= at.line }
    })
    and (every sub in game.substitutions {
      if sub.leaves == player { sub.at.line <= at.line or sub.at.stoppage == at.stoppage }
    })
}

// Returns when each player who fouled out did so.
pub fn foul_outs(fouls: [Foul], limit: Int) -> Map<Player, Stamp> {
  require limit >= 1

  claim every i, foul in fouls {
    if fouls_out(fouls, i, limit) { result.get(foul.charge.player) == foul.at }
  }

  claim every player: Player { result.has(player) == (own_fouls(fouls, player) >= limit) }

  var counts = Map<Player, Int>(), outs = Map<Player, Stamp>()
  for position, foul in fouls {
    invariant every player: Player {
      (counts.get(player) else 0) == own_fouls(fouls[..position], player)
    }

    invariant every player: Player { outs.has(player) == ((counts.get(player) else 0) >= limit) }
    invariant every i in 0..position {
      if fouls_out(fouls, i, limit) { outs.get(fouls[i].charge.player) == fouls[i].at }
    }

    if not foul.charge.counts() { continue }
    count = (counts.get(foul.charge.player) else 0) + 1
    counts[foul.charge.player] = count
    if count == limit { outs[foul.charge.player] = foul.at }
  }

  outs
}

fn after_fouling_out(game: Game) -> List<Conflict> {
  claim every i, foul in game.log.fouls() {
    if result.is_empty() and fouls_out(game.log.fouls(), i, game.setup.player_foul_limit) {
      never_appears_after(game, foul.charge.player, foul.at)
    }
  }

  outs = foul_outs(game.log.fouls(), game.setup.player_foul_limit)
  game.plays.filter_map(play => appears(outs, play.player, play.at))
    + game.log.all_free_throws().filter_map(shot => appears(outs, shot.shooter, shot.at))
    + game.log.fouls().filter_map(foul => if foul.charge.counts() {
      appears(outs, foul.charge.player, foul.at)
    } else {
      none
    })
    + game.substitutions.filter_map(sub => appears(outs, sub.enters, sub.at))
    + game.substitutions.filter_map(sub => leaves_late(outs, sub))
}

fn appears(outs: Map<Player, Stamp>, player: Player, at: Stamp) -> Conflict? {
  last_foul = try outs.get(player)
  if at.line <= last_foul.line { return none }
  Conflict { at, player, reason: :fouled_out, evidence: last_foul }
}

// A player who fouls out is replaced before the clock runs again. Leaving later means playing on.
fn leaves_late(outs: Map<Player, Stamp>, sub: Substitution) -> Conflict? {
  conflict = try appears(outs, sub.leaves, sub.at)
  if sub.at.stoppage == conflict.evidence.stoppage { none } else { conflict }
}

// Lineups can change between periods with no record, so only a period's own substitutions show that
// a player was on the bench.
fn fouls_from_the_bench(game: Game) -> List<Conflict> {
  var moves = Map<(Size, Player), List<Substitution>>()
  for sub in game.substitutions {
    moves.get_or_insert((sub.at.period, sub.enters), []).push(sub)
    moves.get_or_insert((sub.at.period, sub.leaves), []).push(sub)
  }

  game.log.fouls().filter_map(foul => {
    player = foul.charge.player
    if foul.charge.is_void or not foul.charge.kind.needs_court { return none }
    evidence = try benched_by(try moves.get((foul.at.period, player)), player, foul.at)
    Conflict { at: foul.at, player, reason: :on_bench, evidence }
  })
}

// `subs` are the period's substitutions that name the player, in order.
fn benched_by(subs: [Substitution], player: Player, at: Stamp) -> Stamp? {
  next = subs.partition_point(sub => sub.at.line < at.line)
  if subs.get(next) is some(sub) and sub.enters == player { return sub.at }
  if subs[..next].last() is some(sub) and sub.leaves == player { return sub.at }
  none
}
