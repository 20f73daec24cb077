// Finds the events that contradict the fouls.
part proofs/contradictions

import ./events { Charge, Foul, FreeThrow, Play, Player, Stamp, Substitution }
import ./game { Game }
import ./game_clock { stood_still }

pub type Reason = fouled_out | on_bench

// The event `at` has a player who can't have been playing. `evidence` is the event that shows it:
// the player's last foul, or a substitution.
pub data Contradiction { at: Stamp, player: Player, reason: Reason, evidence: Stamp }

// Two contradictions are the same one even if an amendment has changed the evidence.
fn Contradiction.key(self) -> (Stamp, Player, Reason) { (@at, @player, @reason) }

// Returns the game's contradictions, in the order of the game.
pub fn find(game: Game) -> List<Contradiction> {
  proved require game.is_well_formed()

  // Every contradiction is found, and nothing else is.
  claim every contradiction: Contradiction {
    result.has(contradiction) == is_contradiction(game, contradiction)
  }

  // The harm: someone plays on after fouling out, and it goes unnoticed.
  claim every i, foul in game.log.fouls() {
    if result.is_empty() and fouls_out(game.log.fouls(), i, game.setup.player_foul_limit) {
      never_appears_after(game, foul.charge.player, foul.at)
    }
  }

  // The harm: a player who left properly is said to play on. At the very time of a last foul, it
  // takes more than a play, or going off, to contradict it.
  claim every contradiction in result {
    if contradiction.reason == :fouled_out
        and is_same_time(contradiction.at, contradiction.evidence) {
      shoots_fouls_or_comes_on(game, contradiction.player, contradiction.at)
    }
  }

  found = (after_fouling_out(game) + fouls_from_the_bench(game)).sorted_by(
    contradiction => contradiction.at.line
  )
  proof if found.is_empty() { appearing_is_a_contradiction(game) }
  found
}

// Returns the contradictions that `after` has and `before` doesn't, in the order of the game.
pub fn added(before: Game, after: Game) -> List<Contradiction> {
  proved require before.is_well_formed(), after.is_well_formed()

  claim every contradiction: Contradiction {
    result.has(contradiction) == is_added(before, after, contradiction)
  }

  claim result.is_empty() == adds_none(before, after)

  known = Set.of(find(before).map(contradiction => contradiction.key()))
  prove every contradiction: Contradiction {
    if was_known(before, contradiction) { known.has(contradiction.key()) }
  }

  prove every contradiction: Contradiction {
    if known.has(contradiction.key()) { was_known(before, contradiction) }
  }

  find(after).filter(contradiction => not known.has(contradiction.key()))
}

pub spec fn adds_none(before: Game, after: Game) -> Bool {
  every contradiction: Contradiction { not is_added(before, after, contradiction) }
}

pub spec fn is_added(before: Game, after: Game, contradiction: Contradiction) -> Bool {
  is_contradiction(after, contradiction) and not was_known(before, contradiction)
}

spec fn was_known(game: Game, contradiction: Contradiction) -> Bool {
  any evidence: Stamp {
    is_contradiction(game, Contradiction { ..contradiction, evidence })
  }
}

// What a contradiction is. This shares no code with the search.
pub spec fn is_contradiction(game: Game, contradiction: Contradiction) -> Bool {
  opaque
  Contradiction { at, player, reason, evidence } = contradiction
  match reason {
    :fouled_out => fouls_out_at(game.log.fouls(), game.setup.player_foul_limit, player, evidence)
      and at.line > evidence.line
      and (takes_part(game, player, at, evidence)
        or (goes_off(game.substitutions, player, at)
          and not stood_still(game.stamps(), evidence, at)))
    :on_bench => fouls_on_the_court(game, player, at)
      and shown_on_bench(moves_of(game.substitutions, at.period, player), player, at) == evidence
  }
}

spec fn fouls_out_at(fouls: [Foul], limit: Int, player: Player, at: Stamp) -> Bool {
  any i, foul in fouls {
    fouls_out(fouls, i, limit) and foul.charge.player == player and foul.at == at
  }
}

// `out` is when the player fouled out.
spec fn takes_part(game: Game, player: Player, at: Stamp, out: Stamp) -> Bool {
  shoots_fouls_or_comes_on(game, player, at)
    or (not is_same_time(at, out)
      and any play in game.plays { play.at == at and play.player == player })
}

spec fn is_same_time(a: Stamp, b: Stamp) -> Bool { a.period == b.period and a.clock == b.clock }

spec fn shoots_fouls_or_comes_on(game: Game, player: Player, at: Stamp) -> Bool {
  (any shot in game.log.all_free_throws() { shot.at == at and shot.shooter == player })
    or (any foul in game.log.fouls() {
      foul.at == at
        and foul.charge.player == player
        and not foul.charge.is_void
        and foul.charge.kind is not :bench
    })
    or (any sub in game.substitutions { sub.at == at and sub.enters == player })
}

spec fn goes_off(subs: [Substitution], player: Player, at: Stamp) -> Bool {
  any sub in subs { sub.at == at and sub.leaves == player }
}

spec fn fouls_on_the_court(game: Game, player: Player, at: Stamp) -> Bool {
  any foul in game.log.fouls() {
    foul.at == at
      and foul.charge.player == player
      and not foul.charge.is_void
      and foul.charge.kind is not :technical | :bench
  }
}

spec fn moves_of(subs: [Substitution], period: Int, player: Player) -> [Substitution] {
  subs.filter(sub => sub.at.period == period and (sub.enters == player or sub.leaves == player))
}

// A player is on the bench if the next move is to come on, or the last one was to go off.
spec fn shown_on_bench(moves: [Substitution], player: Player, at: Stamp) -> Stamp? {
  if moves.first_where(sub => sub.at.line >= at.line) is some(next) and next.enters == player {
    return next.at
  }

  if moves.last_where(sub => sub.at.line < at.line) is some(last) and last.leaves == player {
    return last.at
  }

  none
}

pub spec fn own_fouls(fouls: [Foul], player: Player) -> Int {
  fouls.count(
    foul => foul.charge.player == player
      and not foul.charge.is_void
      and foul.charge.kind is not :bench
  )
}

// True if the foul at `position` is the one that brings its player to the limit.
pub spec fn fouls_out(fouls: [Foul], position: Int, limit: Int) -> Bool {
  require 0 <= position < fouls.size

  charge = fouls[position].charge
  not charge.is_void
    and charge.kind is not :bench
    and own_fouls(fouls[..position], charge.player) == limit - 1
}

pub spec fn never_appears_after(game: Game, player: Player, at: Stamp) -> Bool {
  (every play in game.plays {
    if play.player == player { play.at.line <= at.line or is_same_time(play.at, at) }
  })
    and (every shot in game.log.all_free_throws() {
      if shot.shooter == player { shot.at.line <= at.line }
    })
    and (every foul in game.log.fouls() {
      if foul.charge.player == player and foul.charge.counts() { foul.at.line <= at.line }
    })
    and (every sub in game.substitutions {
      if sub.enters == player { sub.at.line <= at.line }
    })
    and (every sub in game.substitutions {
      if sub.leaves == player {
        sub.at.line <= at.line or stood_still(game.stamps(), at, sub.at)
      }
    })
}

// Returns when each player who fouled out did so.
pub fn foul_outs(fouls: [Foul], limit: Int) -> Map<Player, Stamp> {
  require limit >= 1

  claim every i, foul in fouls {
    if fouls_out(fouls, i, limit) { result.get(foul.charge.player) == foul.at }
  }

  claim every player: Player {
    if result.get(player) is some(at) { fouls_out_at(fouls, limit, player, at) }
  }

  claim every player: Player { result.has(player) == (own_fouls(fouls, player) >= limit) }

  var counts = Map<Player, Int>(), outs = Map<Player, Stamp>()
  for position, foul in fouls {
    invariant every player: Player {
      (counts.get(player) else 0) == own_fouls(fouls[..position], player)
    }

    invariant every player: Player { outs.has(player) == ((counts.get(player) else 0) >= limit) }
    invariant every player: Player {
      if outs.get(player) is some(at) { fouls_out_at(fouls, limit, player, at) }
    }

    invariant every i in 0..position {
      if fouls_out(fouls, i, limit) { outs.get(fouls[i].charge.player) == fouls[i].at }
    }

    if not foul.charge.counts() { continue }
    count = (counts.get(foul.charge.player) else 0) + 1
    counts[foul.charge.player] = count
    if count == limit { outs[foul.charge.player] = foul.at }
  }

  outs
}

fn after_fouling_out(game: Game) -> List<Contradiction> {
  proved require game.is_well_formed()

  claim every contradiction in result {
    contradiction.reason == :fouled_out and is_contradiction(game, contradiction)
  }

  claim every contradiction: Contradiction {
    if contradiction.reason == :fouled_out and is_contradiction(game, contradiction) {
      result.has(contradiction)
    }
  }

  outs = foul_outs(game.log.fouls(), game.setup.player_foul_limit)
  appearances(game, outs) + late_exits(game.substitutions, outs)
}

fn appearances(game: Game, outs: Map<Player, Stamp>) -> List<Contradiction> {
  claim every contradiction: Contradiction {
    result.has(contradiction)
      == (follows_foul_out(outs, contradiction)
        and takes_part(game, contradiction.player, contradiction.at, contradiction.evidence))
  }

  game.plays.filter_map(play => plays_on(outs, play))
    + game.log.all_free_throws().filter_map(shot => appears(outs, shot.shooter, shot.at))
    + game.log.fouls().filter_map(foul => if foul.charge.counts() {
      appears(outs, foul.charge.player, foul.at)
    } else {
      none
    })
    + game.substitutions.filter_map(sub => appears(outs, sub.enters, sub.at))
}

fn late_exits(subs: [Substitution], outs: Map<Player, Stamp>) -> List<Contradiction> {
  claim every contradiction: Contradiction {
    result.has(contradiction)
      == (follows_foul_out(outs, contradiction)
        and goes_off(subs, contradiction.player, contradiction.at)
        and contradiction.at.stoppage != contradiction.evidence.stoppage)
  }

  subs.filter_map(sub => leaves_late(outs, sub))
}

spec fn follows_foul_out(outs: Map<Player, Stamp>, contradiction: Contradiction) -> Bool {
  contradiction.reason == :fouled_out
    and outs.get(contradiction.player) == contradiction.evidence
    and contradiction.at.line > contradiction.evidence.line
}

fn appears(outs: Map<Player, Stamp>, player: Player, at: Stamp) -> Contradiction? {
  out = try outs.get(player)
  if at.line <= out.line { return none }
  Contradiction { at, player, reason: :fouled_out, evidence: out }
}

// A play at the time of a last foul may be part of it, as an offensive foul's turnover is. Sharing
// a stoppage isn't enough, since one can last into the next period.
fn plays_on(outs: Map<Player, Stamp>, play: Play) -> Contradiction? {
  contradiction = try appears(outs, play.player, play.at)
  out = contradiction.evidence
  if play.at.period == out.period and play.at.clock == out.clock { none } else { contradiction }
}

// A player who fouls out is replaced before the clock runs again. Leaving later means playing on.
fn leaves_late(outs: Map<Player, Stamp>, sub: Substitution) -> Contradiction? {
  contradiction = try appears(outs, sub.leaves, sub.at)
  if sub.at.stoppage == contradiction.evidence.stoppage { none } else { contradiction }
}

// Lineups can change between periods with no record, so only a period's own substitutions show that
// a player was on the bench.
fn fouls_from_the_bench(game: Game) -> List<Contradiction> {
  proved require game.is_in_order()

  claim every contradiction in result {
    contradiction.reason == :on_bench and is_contradiction(game, contradiction)
  }

  claim every contradiction: Contradiction {
    if contradiction.reason == :on_bench and is_contradiction(game, contradiction) {
      result.has(contradiction)
    }
  }

  moves = moves_by_player(game.substitutions)
  prove every foul in game.log.fouls() {
    in_order(moves_of(game.substitutions, foul.at.period, foul.charge.player))
  } by {
    filter_in_order(game.substitutions, foul.at.period, foul.charge.player)
  }

  game.log.fouls().filter_map(foul => {
    player = foul.charge.player
    if foul.charge.is_void or not foul.charge.kind.needs_court { return none }
    evidence = try benched_by(try moves.get((foul.at.period, player)), player, foul.at)
    Contradiction { at: foul.at, player, reason: :on_bench, evidence }
  })
}

spec fn in_order(subs: [Substitution]) -> Bool {
  every j in 0..subs.size {
    every i in 0..j { subs[i].at.line < subs[j].at.line }
  }
}

fn moves_by_player(subs: [Substitution]) -> Map<(Size, Player), List<Substitution>> {
  proved require every sub in subs { sub.enters != sub.leaves }

  claim every period: Size, player: Player {
    (result.get((period, player)) else []) == moves_of(subs, period, player)
  }

  var moves = Map<(Size, Player), List<Substitution>>()
  for done, sub in subs {
    invariant every period: Size, player: Player {
      (moves.get((period, player)) else []) == moves_of(subs[..done], period, player)
    }

    moves.get_or_insert((sub.at.period, sub.enters), []).push(sub)
    moves.get_or_insert((sub.at.period, sub.leaves), []).push(sub)
  }

  moves
}

// `subs` are the period's substitutions that name the player, in order.
fn benched_by(subs: [Substitution], player: Player, at: Stamp) -> Stamp? {
  claim if in_order(subs) { result == shown_on_bench(subs, player, at) }

  next = subs.partition_point(sub => sub.at.line < at.line)
  if subs.get(next) is some(sub) and sub.enters == player { return sub.at }
  if subs[..next].last() is some(sub) and sub.leaves == player { return sub.at }
  none
}
