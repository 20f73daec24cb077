// A remedy cancels a foul's wrongly awarded free throws, reinstates its cancelled ones, or records
// a wrongly missed one that was shot late.
import idmap { Id }
import ./amendment { Refusal }
import ./audit
import ./contradictions
import ./events { Foul, FreeThrow, Player, Side, Stamp }
import ./game { Game, links_by_value }
import ./game_clock

pub type Remedy = cancel | reinstate | shoot(LateShot)

// `clock` is the time left in the game's last period.
pub data LateShot { shooter: Player, is_made: Bool, clock: Size }

// Why a remedy can't be applied, unless it's that it would contradict another event.
pub type Obstacle =
  | nothing_to_do(label: Text, Remedy)
  | due_to(Side)
  | clock_is_at(period: Size, clock: Size)

// Returns the game as it would be after the remedy. `next_line` is where a new event would go.
pub fn propose(game: Game, id: Id<Foul>, remedy: Remedy, next_line: Size) -> Game {
  require game.log.has(id)
  proved require game.is_well_formed(), every at in game.stamps() { at.line < next_line }

  claim if succeeds {
    is_remedied(game, result, id, remedy) and result.is_well_formed()
  }

  spec position = game.log.position_of(id)
  claim succeeds == is_possible(game, position, remedy)
  claim if succeeds { contradictions.adds_none(game, result) }

  // Cancelling and shooting take just what they put right off the list, and never add to it.
  claim if succeeds and remedy is :cancel { audit.clears_awarded(game, result, position) }
  claim if succeeds and remedy is :shoot(_) { audit.clears_first_missed(game, result, position) }

  match remedy {
    :cancel => cancel(game, id)
    :reinstate => reinstate(game, id)
    :shoot(late) => shoot(game, id, late, next_line)
  }
}

pub spec fn is_possible(game: Game, position: Size, remedy: Remedy) -> Bool {
  position < game.log.fouls().size and match remedy {
    :cancel => any wrong in audit.wrong_for(game, position) { wrong is :awarded(_) }
    :reinstate => any shot in game.log.linked_to(position) { shot.is_cancelled }
    :shoot(late) => audit.missed_for(game, position).size > 0
      and late.shooter.side != game.log.fouls()[position].charge.player.side
      and contradictions.own_fouls(game.log.fouls(), late.shooter) < game.setup.player_foul_limit
      and every at in game.stamps() {
        if at.period == game.periods() { late.clock <= at.clock }
      }
  }
}

// True if `after` is `before` with the remedy applied to that foul, and nothing else changed. Every
// free throw is still there, and linked to the same foul.
pub spec fn is_remedied(before: Game, after: Game, id: Id<Foul>, remedy: Remedy) -> Bool {
  if not before.log.has(id) or not after.log.has(id) { return false }

  position = before.log.position_of(id)
  (was, now) = (before.log.all_free_throws(), after.log.all_free_throws())
  after.log.position_of(id) == position
    and identical(after, Game { ..before, log: after.log, clock: after.clock })
    and after.periods() == before.periods()
    and after.log.fouls() == before.log.fouls()
    and match remedy {
      :shoot(late) => now.size == was.size + 1
        and after.log.foul_of(was.size) == position
        and records(now[was.size], late, before.periods())
      :cancel | :reinstate => now.size == was.size
    }
    and every index, shot in was {
      is_own = before.log.foul_of(index) == position
      is_cancelled = match remedy {
        :cancel =>
          shot.is_cancelled or (is_own and audit.wrong_for(before, position).has(:awarded(shot)))
        :reinstate => shot.is_cancelled and not is_own
        :shoot(_) => shot.is_cancelled
      }

      now[index] == FreeThrow { ..shot, is_cancelled }
        and after.log.foul_of(index) == before.log.foul_of(index)
    }
}

spec fn records(shot: FreeThrow, late: LateShot, period: Size) -> Bool {
  LateShot { shooter: shot.shooter, is_made: shot.is_made, clock: shot.at.clock } == late
    and shot.at.period == period
    and not shot.is_cancelled
}

fn cancel(game: Game, id: Id<Foul>) -> Game {
  require game.log.has(id)
  proved require game.is_well_formed()

  claim if succeeds {
    is_remedied(game, result, id, :cancel)
      and result.is_well_formed()
      and contradictions.adds_none(game, result)
  }

  spec position = game.log.position_of(id)
  claim succeeds == is_possible(game, position, :cancel)
  claim if succeeds { audit.clears_awarded(game, result, position) }

  awarded = audit.wrong_free_throws_for(game, game.log.position_of(id))
    .filter_map(wrong => if wrong is :awarded(shot) { shot } else { none })
  if awarded.is_empty() {
    fail Obstacle.nothing_to_do(game.log.foul(id).label, :cancel)
  }

  proof links_by_value(game, position)
  prove every shot: FreeThrow {
    awarded.has(shot) == audit.wrong_for(game, position).has(:awarded(shot))
  }

  prove every shot in awarded { game.log.linked_to(position).has(shot) }
  next = with_cancelled(game, awarded, true)
  proof audit.cancelling_clears(game, next, position)
  next
}

fn reinstate(game: Game, id: Id<Foul>) -> Game {
  require game.log.has(id)
  proved require game.is_well_formed()

  claim if succeeds {
    is_remedied(game, result, id, :reinstate)
      and result.is_well_formed()
      and contradictions.adds_none(game, result)
  }

  claim succeeds == is_possible(game, game.log.position_of(id), :reinstate)

  cancelled = game.log.free_throws_for(game.log.position_of(id)).filter(shot => shot.is_cancelled)
  if cancelled.is_empty() {
    fail Obstacle.nothing_to_do(game.log.foul(id).label, :reinstate)
  }

  proof links_by_value(game, game.log.position_of(id))
  with_cancelled(game, cancelled, false)
}

fn with_cancelled(game: Game, shots: [FreeThrow], is_cancelled: Bool) -> Game {
  spec was = game.log.all_free_throws()
  claim identical(result, Game { ..game, log: result.log })
    and result.log.fouls() == game.log.fouls()
  claim every id: Id<Foul> {
    if game.log.has(id) {
      result.log.has(id) and result.log.position_of(id) == game.log.position_of(id)
    }
  }

  claim result.log.all_free_throws().size == was.size
  claim every index, shot in was {
    result.log.all_free_throws()[index]
        == (if shots.has(shot) { FreeThrow { ..shot, is_cancelled } } else { shot })
      and result.log.foul_of(index) == game.log.foul_of(index)
  }

  claim result.stamps() == game.stamps() and contradictions.adds_none(game, result)
  claim if game.is_well_formed() { result.is_well_formed() }

  var next = game
  next.log.set_cancelled(Set.of(shots), is_cancelled)
  next
}

fn shoot(game: Game, id: Id<Foul>, late: LateShot, line: Size) -> Game {
  require game.log.has(id)
  proved require game.is_well_formed(), every at in game.stamps() { at.line < line }

  claim if succeeds {
    is_remedied(game, result, id, :shoot(late))
      and result.is_well_formed()
      and contradictions.adds_none(game, result)
  }

  spec position = game.log.position_of(id)
  claim succeeds == is_possible(game, position, :shoot(late))
  claim if succeeds { audit.clears_first_missed(game, result, position) }

  some(:missed(team, _)) = audit.wrong_free_throws_for(game, game.log.position_of(id))
      .first_where(wrong => wrong is :missed(_, _))
    else fail Obstacle.nothing_to_do(game.log.foul(id).label, :shoot(late))
  if late.shooter.side != team { fail Obstacle.due_to(team) }
  if game.clock.reading is some(now) and late.clock > now {
    fail Obstacle.clock_is_at(game.clock.period, now)
  }

  var next = game
  at = next.clock.stamp(line, late.clock) else panic("the clock hasn't passed that time")
  next.log.add_free_throw(id, FreeThrow { at, shooter: late.shooter, is_made: late.is_made })
  prove every other: Stamp {
    next.stamps().has(other) == (other == at or game.stamps().has(other))
  }

  proof game_clock.order_is_ignored(next.clock.stamps, next.stamps())
  proof audit.shooting_clears(game, next, position)
  proof contradictions.late_shot_adds(
    game,
    next,
    next.log.all_free_throws()[game.log.all_free_throws().size],
  )

  added = contradictions.added(game, next)
  if not added.is_empty() { fail Refusal { contradictions: added } }
  next
}
