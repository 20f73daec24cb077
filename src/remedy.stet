// Puts a foul's wrong free throws right.
import idmap { Id }
import ./amendment { Refusal }
import ./audit
import ./conflicts
import ./events { Foul, FreeThrow, Player, Side }
import ./game { Game }

pub type Remedy = cancel | reinstate | shoot(LateShot)

// `clock` is the time left in the game's last period.
pub data LateShot { shooter: Player, is_made: Bool, clock: Size }

// Why a remedy can't be applied, unless it's that it would contradict another event.
pub type Obstacle =
  | nothing_to_do(label: Text, Remedy)
  | due_to(Side)
  | clock_is_at(period: Size, clock: Size)

// Returns the game as it would be after the remedy. `next_line` is where a new event would go.
pub fn propose(game: Game, id: Id<Foul>, remedy: Remedy, next_line: Size) -> Game {
  require game.log.has(id)

  match remedy {
    :cancel => cancel(game, id)
    :reinstate => reinstate(game, id)
    :shoot(late) => shoot(game, id, late, next_line)
  }
}

fn cancel(game: Game, id: Id<Foul>) -> Game {
  require game.log.has(id)

  wrong = audit.mistakes_for(game, game.log.position_of(id))
    .filter_map(mistake => if mistake is :awarded(shot) { shot } else { none })
  if wrong.is_empty() {
    fail Obstacle.nothing_to_do(game.log.foul(id).label, :cancel)
  }

  with_cancelled(game, wrong, true)
}

fn reinstate(game: Game, id: Id<Foul>) -> Game {
  require game.log.has(id)

  cancelled = game.log.free_throws_for(game.log.position_of(id)).filter(shot => shot.is_cancelled)
  if cancelled.is_empty() {
    fail Obstacle.nothing_to_do(game.log.foul(id).label, :reinstate)
  }

  with_cancelled(game, cancelled, false)
}

fn with_cancelled(game: Game, shots: [FreeThrow], is_cancelled: Bool) -> Game {
  var next = game
  next.log.set_cancelled(Set.of(shots), is_cancelled)
  next
}

fn shoot(game: Game, id: Id<Foul>, late: LateShot, line: Size) -> Game {
  require game.log.has(id)

  some(:missed(team, _)) = audit.mistakes_for(game, game.log.position_of(id))
      .first_where(mistake => mistake is :missed(_, _))
    else fail Obstacle.nothing_to_do(game.log.foul(id).label, :shoot(late))
  if late.shooter.side != team { fail Obstacle.due_to(team) }
  if game.clock.reading is some(now) and late.clock > now {
    fail Obstacle.clock_is_at(game.clock.period, now)
  }

  var next = game
  at = next.clock.stamp(line, late.clock) else panic("the clock hasn't passed that time")
  next.log.add_free_throw(id, FreeThrow { at, shooter: late.shooter, is_made: late.is_made })

  added = conflicts.added(game, next)
  if not added.is_empty() { fail Refusal { conflicts: added } }
  next
}
