// Takes a foul out of the game, as if it had never been typed.
import idmap { Id }
import ./amendment
import ./bonus
import ./events { Charge, Foul, FreeThrow, Play, Side, Stamp, Substitution }
import ./game { Game }

// Deleting the foul would leave its free throws with no foul to be linked to.
pub data HasFreeThrows { label: Text, count: Size }

// Returns the game with the foul void, which is what a deletion's preview is made from.
pub fn propose(game: Game, id: Id<Foul>) -> Game {
  require game.log.has(id)
  proved require game.is_well_formed()

  // A foul can be deleted just when no free throw, cancelled or not, is linked to it.
  claim succeeds == game.log.linked_to(game.log.position_of(id)).is_empty()
  claim if succeeds {
    amendment.is_amended(game, result, id, Charge { ..game.log.foul(id).charge, is_void: true })
      and result.is_well_formed()
  }

  foul = game.log.foul(id)
  count = game.log.free_throws_for(game.log.position_of(id)).size
  if count > 0 { fail HasFreeThrows { label: foul.label, count } }
  amendment.propose(game, id, Charge { ..foul.charge, is_void: true })
}

// True if `after` has all of `before` but the foul at `position`, with the lines below it moved up.
pub fn lacks_only(before: Game, after: Game, position: Size) -> Bool {
  require position < before.log.fouls().size

  claim if result {
    after.setup == before.setup and are_alike(after.log.fouls(), other_fouls(before, position))
  }

  // The harm: a free throw is lost, or passes to another foul.
  claim if result {
    after.log.all_free_throws().size == before.log.all_free_throws().size
      and every index in 0..before.log.all_free_throws().size {
        before.log.foul_of(index) != position
          and after.log.fouls()[after.log.foul_of(index)].label
            == before.log.fouls()[before.log.foul_of(index)].label
      }
  }

  var fouls = copy before.log.fouls()
  gone = fouls.remove(position).at.line
  links = before.log.linked_positions()
  after.setup == before.setup
    and after.periods() == before.periods()
    and pairs_up(fouls, after.log.fouls(), (was, now) => {
      now == Foul { ..was, at: moved_up(was.at, gone, now.at.stoppage) }
    })
    and pairs_up(before.log.all_free_throws(), after.log.all_free_throws(), (was, now) => {
      now == FreeThrow { ..was, at: moved_up(was.at, gone, now.at.stoppage) }
    })
    and pairs_up(before.plays, after.plays, (was, now) => {
      now == Play { ..was, at: moved_up(was.at, gone, now.at.stoppage) }
    })
    and pairs_up(before.substitutions, after.substitutions, (was, now) => {
      now == Substitution { ..was, at: moved_up(was.at, gone, now.at.stoppage) }
    })
    and pairs_up(links, after.log.linked_positions(), (was, now) => {
      was != position and now == if was > position { was - 1 } else { was }
    })
}

fn pairs_up<T>(these: [T], those: [T], is_pair: fn(T, T) -> Bool) -> Bool {
  these.size == those.size and every i in 0..these.size { is_pair(these[i], those[i]) }
}

// Stoppages are numbered again from the times that remain, so the old number says nothing.
fn moved_up(at: Stamp, gone: Size, stoppage: Size) -> Stamp {
  Stamp { ..at, line: if at.line > gone { at.line - 1 } else { at.line }, stoppage }
}

spec fn other_fouls(game: Game, position: Size) -> [Foul] {
  require position < game.log.fouls().size

  game.log.fouls()[..position] + game.log.fouls()[position + 1..]
}

// True if these are the same fouls in the same order, whichever lines they're on.
spec fn are_alike(these: [Foul], those: [Foul]) -> Bool {
  these.size == those.size and every i, foul in these {
    (foul.label, foul.charge, foul.at.period, foul.at.clock)
      == (those[i].label, those[i].charge, those[i].at.period, those[i].at.clock)
  }
}

// After a deletion, the team fouls, the foul that starts the bonus and what each foul costs are
// what the other fouls give by themselves.
pub proof fn counts_as_never_typed(before: Game, after: Game, position: Size) {
  require position < before.log.fouls().size, lacks_only(before, after, position)

  spec others = other_fouls(before, position)
  spec limit = before.setup.team_foul_limit
  claim after.bonus().rulings == bonus.count(others, limit).rulings
  claim every period: Size, side: Side {
    after.bonus().tally(period, side) == bonus.count(others, limit).tally(period, side)
  }

  prove every end in 0..=others.size {
    every period: Size, side: Side {
      bonus.team_fouls(after.log.fouls()[..end], period, side)
        == bonus.team_fouls(others[..end], period, side)
    }
  } by {
    count_alike(after.log.fouls(), others, end)
  }
}

proof fn count_alike(these: [Foul], those: [Foul], end: Int) {
  require are_alike(these, those), 0 <= end <= these.size

  claim every period: Size, side: Side {
    bonus.team_fouls(these[..end], period, side) == bonus.team_fouls(those[..end], period, side)
  }

  if end > 0 { count_alike(these, those, end - 1) }
}
