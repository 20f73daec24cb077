// Compares the free throws that were shot with those that were due.
import ./bonus { Bonus }
import ./events { FreeThrow, Side }
import ./foul_log { FoulLog }

// `missed` is a free throw that was due and never given, and not one that failed to score. Its
// `number` says which of the foul's free throws it would have been, from 1.
pub type Mistake = awarded(FreeThrow) | missed(team: Side, number: Size)

// `foul` is a position in the log's fouls.
pub data Finding { foul: Size, mistake: Mistake }

// Returns the game's wrong free throws, in the order of their fouls.
pub fn findings(log: FoulLog, bonus: Bonus) -> List<Finding> {
  require bonus.rulings.size == log.fouls().size

  var found = List<Finding>()
  for position, foul in log.fouls() {
    fouled_team = foul.charge.player.side.opponent()
    for mistake in mistakes(
      log.free_throws_for(position),
      fouled_team,
      bonus.rulings[position].shots,
    ) {
      found.push(Finding { foul: position, mistake })
    }
  }

  found
}

spec fn shot_by(shots: [FreeThrow], team: Side) -> Int {
  shots.count(shot => shot.shooter.side == team)
}

// Judges the free throws for one foul, which gave `due` of them to `team`. That team's first `due`
// stand, and all others were wrongly awarded.
fn mistakes(shots: [FreeThrow], team: Side, due: Size) -> List<Mistake> {
  claim result.count(mistake => mistake is :missed(_, _)) == max(due - shot_by(shots, team), 0)
  claim result.count(mistake => mistake is :awarded(_))
    == shots.size - min(shot_by(shots, team), due)

  // The team that fouled never keeps a free throw, and nobody keeps one when none was due.
  claim every shot in shots {
    if shot.shooter.side != team or due == 0 { result.has(:awarded(shot)) }
  }

  var found = List<Mistake>(), standing: Size = 0
  for at, shot in shots {
    invariant standing == min(shot_by(shots[..at], team), due)
    invariant found.count(mistake => mistake is :missed(_, _)) == 0
    invariant found.count(mistake => mistake is :awarded(_)) == at - standing
    invariant every done in shots[..at] {
      if done.shooter.side != team or due == 0 { found.has(:awarded(done)) }
    }

    if shot.shooter.side == team and standing < due {
      standing += 1
    } else {
      found.push(:awarded(shot))
    }
  }

  for given in standing..due {
    invariant found.count(mistake => mistake is :missed(_, _)) == given - standing

    found.push(:missed(team, given + 1))
  }

  found
}
