// Compares the free throws that were shot with those that were due.
part proofs/audit

import ./bonus
import ./events { FreeThrow, Side }
import ./game { Game, links_by_value }

// `missed` is a free throw that was due and never given, and not one that failed to score. Its
// `number` says which of the foul's free throws it would have been, from 1.
pub type WrongFreeThrow = awarded(FreeThrow) | missed(team: Side, number: Size)

// `foul` is a position in the log's fouls.
pub data Finding { foul: Size, wrong: WrongFreeThrow }

// Returns the game's wrong free throws, in the order of their fouls.
pub fn findings(game: Game) -> List<Finding> {
  // Each foul has exactly its own wrong free throws, and nothing else is listed.
  claim every position in 0..game.log.fouls().size {
    listed_for(result, position) == wrong_for(game, position)
  }

  claim every finding in result { finding.foul < game.log.fouls().size }
  claim every i in 1..result.size { result[i - 1].foul <= result[i].foul }

  rulings = game.bonus().rulings
  var found = List<Finding>()
  for position, foul in game.log.fouls() {
    // Each foul's findings are complete once its turn is over.
    invariant every done in 0..position { listed_for(found, done) == wrong_for(game, done) }

    fouled_team = foul.charge.player.side.opponent()
    wrongs = judge(game.log.uncancelled_for(position), fouled_team, rulings[position].shots)
    added = wrongs.map(wrong => Finding { foul: position, wrong })
    proof listing_more(found, added, wrongs, position)
    found.append(added)
  }

  found
}

// Returns what's wrong with the free throws of the foul at `position`.
pub fn wrong_free_throws_for(game: Game, position: Size) -> List<WrongFreeThrow> {
  require position < game.log.fouls().size

  claim result == wrong_for(game, position)

  fouled_team = game.log.fouls()[position].charge.player.side.opponent()
  judge(game.log.uncancelled_for(position), fouled_team, game.bonus().rulings[position].shots)
}

proof fn listing_more(found: [Finding], added: [Finding], wrongs: [WrongFreeThrow], position: Int) {
  require every finding in found { finding.foul < position }
  require added.size == wrongs.size
  require every i, finding in added { finding.foul == position and finding.wrong == wrongs[i] }

  claim listed_for(found + added, position) == wrongs
  claim every other in 0..position { listed_for(found + added, other) == listed_for(found, other) }
}

spec fn listed_for(found: [Finding], position: Int) -> [WrongFreeThrow] {
  found.filter(finding => finding.foul == position).map(finding => finding.wrong)
}

// What's wrong with the free throws that are linked to a foul, given a plain count of earlier
// fouls.
pub spec fn wrong_for(game: Game, position: Int) -> [WrongFreeThrow] {
  require 0 <= position < game.log.fouls().size

  charge = game.log.fouls()[position].charge
  earlier = bonus.earlier_fouls(game.log.fouls(), position)
  due = bonus.shots_due(charge, earlier, game.setup.team_foul_limit)
  team: Side = if charge.player.side == :home { :away } else { :home }
  shots = game.log.linked_to(position).filter(shot => not shot.is_cancelled)
  wrongly_awarded(shots, team, due) + wrongly_missed(shot_by(shots, team), team, due)
}

pub spec fn awarded_for(game: Game, position: Int) -> [WrongFreeThrow] {
  require 0 <= position < game.log.fouls().size

  wrong_for(game, position).filter(wrong => wrong is :awarded(_))
}

pub spec fn missed_for(game: Game, position: Int) -> [WrongFreeThrow] {
  require 0 <= position < game.log.fouls().size

  wrong_for(game, position).filter(wrong => wrong is :missed(_, _))
}

// True if the foul's wrongly awarded free throws are off the list, which is otherwise the same.
pub spec fn clears_awarded(before: Game, after: Game, position: Size) -> Bool {
  position < before.log.fouls().size
    and leaves(before, after, position, missed_for(before, position))
}

// True if the foul's first wrongly missed free throw is off the list, which is otherwise the same.
pub spec fn clears_first_missed(before: Game, after: Game, position: Size) -> Bool {
  position < before.log.fouls().size
    and missed_for(before, position).size > 0
    and leaves(
      before,
      after,
      position,
      awarded_for(before, position) + missed_for(before, position)[1..],
    )
}

spec fn leaves(before: Game, after: Game, position: Size, left: [WrongFreeThrow]) -> Bool {
  after.log.fouls().size == before.log.fouls().size and every other in 0..before.log.fouls().size {
    wrong_for(after, other) == if other == position { left } else { wrong_for(before, other) }
  }
}

spec fn shot_by(shots: [FreeThrow], team: Side) -> Int {
  shots.count(shot => shot.shooter.side == team)
}

// A free throw stands if the fouled team shot it, and hadn't yet had all that were due.
spec fn wrongly_awarded(shots: [FreeThrow], team: Side, due: Int) -> [WrongFreeThrow] {
  claim every wrong in result { wrong is :awarded(shot) and shots.has(shot) }

  last = shots.last() else return []
  before = shots[..shots.size - 1]
  stands = last.shooter.side == team and shot_by(before, team) < due
  wrongly_awarded(before, team, due) + if stands { [] } else { [:awarded(last)] }
}

spec fn wrongly_missed(given: Int, team: Side, due: Size) -> [WrongFreeThrow] {
  claim every wrong in result { wrong is :missed(to, _) and to == team }
  claim result.size == max(due - max(given, 0), 0)

  if due == 0 or due <= given {
    []
  } else {
    wrongly_missed(given, team, due - 1) + [:missed(team, due)]
  }
}

// Judges the free throws for one foul, which gave `due` of them to `team`. That team's first `due`
// stand, and all others were wrongly awarded.
fn judge(shots: [FreeThrow], team: Side, due: Size) -> List<WrongFreeThrow> {
  claim result
    == wrongly_awarded(shots, team, due) + wrongly_missed(shot_by(shots, team), team, due)
  claim result.count(wrong => wrong is :missed(_, _)) == max(due - shot_by(shots, team), 0)
  claim result.count(wrong => wrong is :awarded(_)) == shots.size - min(shot_by(shots, team), due)

  // The team that fouled never keeps a free throw, and nobody keeps one when none was due.
  claim every shot in shots {
    if shot.shooter.side != team or due == 0 { result.has(:awarded(shot)) }
  }

  var found = List<WrongFreeThrow>(), standing: Size = 0
  for at, shot in shots {
    invariant found == wrongly_awarded(shots[..at], team, due)
    invariant standing == min(shot_by(shots[..at], team), due)
    invariant found.count(wrong => wrong is :missed(_, _)) == 0
    invariant found.count(wrong => wrong is :awarded(_)) == at - standing
    invariant every done in shots[..at] {
      if done.shooter.side != team or due == 0 { found.has(:awarded(done)) }
    }

    if shot.shooter.side == team and standing < due {
      standing += 1
    } else {
      found.push(:awarded(shot))
    }
  }

  for given in standing..due {
    invariant found.count(wrong => wrong is :missed(_, _)) == given - standing
    invariant found
      == wrongly_awarded(shots, team, due) + wrongly_missed(shot_by(shots, team), team, given)

    found.push(:missed(team, given + 1))
  }

  found
}
