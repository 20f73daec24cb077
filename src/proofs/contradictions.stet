// Lemmas about contradictions.
part of contradictions

pub proof fn appearing_is_a_contradiction(game: Game) {
  require every contradiction: Contradiction { not is_contradiction(game, contradiction) }

  claim every i, foul in game.log.fouls() {
    if fouls_out(game.log.fouls(), i, game.setup.player_foul_limit) {
      never_appears_after(game, foul.charge.player, foul.at)
    }
  } by {
    stays_out(game, foul.charge.player, foul.at)
  }
}

proof fn stays_out(game: Game, player: Player, evidence: Stamp) {
  require every contradiction: Contradiction { not is_contradiction(game, contradiction) }
  require fouls_out_at(game.log.fouls(), game.setup.player_foul_limit, player, evidence)

  claim never_appears_after(game, player, evidence)

  prove every at: Stamp {
    if at.line > evidence.line {
      not takes_part(game, player, at, evidence)
        and (not goes_off(game.substitutions, player, at)
          or stood_still(game.stamps(), evidence, at))
    }
  } by {
    prove not is_contradiction(game, Contradiction { at, player, reason: :fouled_out, evidence })
  }
}

proof fn filter_in_order(subs: [Substitution], period: Int, player: Player) {
  require in_order(subs)

  claim in_order(moves_of(subs, period, player))
}

// Voiding a foul can only make a player foul out later, and whatever follows that also followed the
// earlier foul.
pub proof fn voiding_adds_none(before: Game, after: Game, position: Size) {
  require before.is_well_formed(), is_voided(before, after, position)

  claim adds_none(before, after)

  prove every contradiction: Contradiction {
    if is_contradiction(after, contradiction) { was_known(before, contradiction) }
  } by {
    if contradiction.reason == :fouled_out {
      was_out_already(before, after, position, contradiction)
    }
  }
}

pub spec fn is_voided(before: Game, after: Game, position: Size) -> Bool {
  fouls = before.log.fouls()
  position < fouls.size
    and identical(after, Game { ..before, log: after.log })
    and after.log.fouls() == fouls.with_item_at(position, Foul {
      ..fouls[position],
      charge: Charge { ..fouls[position].charge, is_void: true },
    })
    and after.log.all_free_throws() == before.log.all_free_throws()
    and after.stamps() == before.stamps()
}

proof fn was_out_already(before: Game, after: Game, position: Size, contradiction: Contradiction) {
  require before.is_well_formed(), is_voided(before, after, position)
  require contradiction.reason == :fouled_out, is_contradiction(after, contradiction)

  claim was_known(before, contradiction)

  fouls = before.log.fouls()
  voided = after.log.fouls()
  limit = before.setup.player_foul_limit
  prove every later in 0..fouls.size {
    if fouls_out(voided, later, limit)
        and voided[later].charge.player == contradiction.player
        and voided[later].at == contradiction.evidence {
      was_known(before, contradiction)
    }
  } by {
    prove own_fouls(fouls[..later + 1], contradiction.player) >= limit by {
      fewer_fouls(fouls, voided, later + 1, contradiction.player)
    }

    earlier = last_foul(fouls, later + 1, contradiction.player, limit)
    evidence = fouls[earlier].at
    prove fouls_out_at(fouls, limit, contradiction.player, evidence)
    prove evidence == contradiction.evidence or evidence.line < contradiction.evidence.line

    // If the clock stood still since the earlier foul, it did since the later one.
    prove if goes_off(before.substitutions, contradiction.player, contradiction.at)
        and stood_still(before.stamps(), evidence, contradiction.at) {
      stood_still(before.stamps(), contradiction.evidence, contradiction.at)
    }

    prove is_contradiction(before, Contradiction { ..contradiction, evidence })
  }
}

proof fn fewer_fouls(fouls: [Foul], voided: [Foul], end: Int, player: Player) {
  require 0 <= end <= fouls.size, voided.size == fouls.size
  require every i in 0..fouls.size { voided[i] == fouls[i] or voided[i].charge.is_void }

  claim own_fouls(voided[..end], player) <= own_fouls(fouls[..end], player)

  if end > 0 { fewer_fouls(fouls, voided, end - 1, player) }
}

// The position of the foul that puts out a player who has reached the limit before `end`.
spec fn last_foul(fouls: [Foul], end: Int, player: Player, limit: Int) -> Int {
  require 0 <= end <= fouls.size, 1 <= limit <= own_fouls(fouls[..end], player)

  claim 0 <= result < end
    and fouls_out(fouls, result, limit)
    and fouls[result].charge.player == player

  if own_fouls(fouls[..end - 1], player) < limit {
    end - 1
  } else {
    last_foul(fouls, end - 1, player, limit)
  }
}

// The only contradiction that a late free throw can add is its own, by a shooter who is out.
pub proof fn late_shot_adds(before: Game, after: Game, late: FreeThrow) {
  require before.is_well_formed(), after.is_well_formed()
  require identical(after, Game { ..before, log: after.log, clock: after.clock })
  require after.log.fouls() == before.log.fouls()
  require after.log.all_free_throws() == before.log.all_free_throws() + [late]
  require every at in before.stamps() { at.line < late.at.line }
  require every at: Stamp {
    after.stamps().has(at) == (at == late.at or before.stamps().has(at))
  }

  claim adds_none(before, after)
    == (own_fouls(before.log.fouls(), late.shooter) < before.setup.player_foul_limit)

  fouls = before.log.fouls()
  limit = before.setup.player_foul_limit
  if own_fouls(fouls, late.shooter) >= limit {
    evidence = fouls[last_foul(fouls, fouls.size, late.shooter, limit)].at
    contradiction = Contradiction {
      at: late.at,
      player: late.shooter,
      reason: :fouled_out,
      evidence,
    }

    prove before.stamps().has(evidence)
    prove every other: Stamp {
      not is_contradiction(before, Contradiction { ..contradiction, evidence: other })
    } by {
      is_an_event(before, Contradiction { ..contradiction, evidence: other })
    }
  } else {
    prove every i, foul in fouls {
      if fouls_out(fouls, i, limit) { foul.charge.player != late.shooter }
    } by {
      prove own_fouls(fouls[..i + 1], late.shooter) <= own_fouls(fouls, late.shooter)
    }

    prove every contradiction: Contradiction {
      if is_contradiction(after, contradiction) { is_contradiction(before, contradiction) }
    } by {
      // The late free throw can't change when a period started, and so make a substitution late.
      prove if goes_off(before.substitutions, contradiction.player, contradiction.at)
          and contradiction.reason == :fouled_out
          and stood_still(before.stamps(), contradiction.evidence, contradiction.at) {
        stood_still(after.stamps(), contradiction.evidence, contradiction.at)
      }
    }
  }
}

proof fn is_an_event(game: Game, contradiction: Contradiction) {
  claim if is_contradiction(game, contradiction) { game.stamps().has(contradiction.at) }
}
