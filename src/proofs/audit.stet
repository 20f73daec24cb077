// Lemmas about how the list of wrong free throws follows a change to the free throws.
part of audit

// `after` has the same fouls, and starts with the same free throws, except that those in `dropped`
// are cancelled.
spec fn drops(before: Game, after: Game, dropped: [WrongFreeThrow]) -> Bool {
  identical(after.setup, before.setup)
    and after.log.fouls() == before.log.fouls()
    and after.log.all_free_throws().size >= before.log.all_free_throws().size
    and every index, shot in before.log.all_free_throws() {
      after.log.foul_of(index) == before.log.foul_of(index)
        and after.log.all_free_throws()[index]
          == FreeThrow { ..shot, is_cancelled: shot.is_cancelled or dropped.has(:awarded(shot)) }
    }
}

// A foul's uncancelled free throws, among the game's first `end`.
spec fn shots_up_to(game: Game, position: Int, end: Int) -> [FreeThrow] {
  if not 0 < end <= game.log.all_free_throws().size { return [] }

  shot = game.log.all_free_throws()[end - 1]
  counts = game.log.foul_of(end - 1) == position and not shot.is_cancelled
  shots_up_to(game, position, end - 1) + if counts { [shot] } else { [] }
}

spec fn all_shots(game: Game, position: Int) -> [FreeThrow] {
  shots_up_to(game, position, game.log.all_free_throws().size)
}

proof fn as_filtered(game: Game, position: Int, end: Int) {
  require 0 <= end <= game.log.all_free_throws().size

  claim shots_up_to(game, position, end)
    == range_list(0, end)
      .filter(index => game.log.foul_of(index) == position)
      .map(index => game.log.all_free_throws()[index])
      .filter(shot => not shot.is_cancelled)

  if end > 0 {
    as_filtered(game, position, end - 1)
    prove range_list(0, end) == range_list(0, end - 1) + [end - 1]
  }
}

spec fn without(shots: [FreeThrow], dropped: [WrongFreeThrow]) -> [FreeThrow] {
  shots.filter(shot => not dropped.has(:awarded(shot)))
}

proof fn dropping(before: Game, after: Game, dropped: [WrongFreeThrow], position: Int, end: Int) {
  require drops(before, after, dropped), 0 <= end <= before.log.all_free_throws().size

  claim shots_up_to(after, position, end) == without(shots_up_to(before, position, end), dropped)

  if end > 0 { dropping(before, after, dropped, position, end - 1) }
}

spec fn are_distinct(shots: [FreeThrow]) -> Bool {
  last = shots.last() else return true
  are_distinct(shots[..shots.size - 1]) and not shots[..shots.size - 1].has(last)
}

proof fn shots_are_distinct(game: Game, position: Int, end: Int) {
  require game.is_in_order(), 0 <= end <= game.log.all_free_throws().size

  claim are_distinct(shots_up_to(game, position, end))
  claim every shot in shots_up_to(game, position, end) {
    any index in 0..end { game.log.all_free_throws()[index] == shot }
  }

  if end > 0 {
    shots_are_distinct(game, position, end - 1)
    shots = game.log.all_free_throws()
    prove every index in 0..end - 1 { shots[index] != shots[end - 1] }
  }
}

// Without the wrongly awarded ones, what's left are those that stood, and they still do.
proof fn the_rest_stand(shots: [FreeThrow], team: Side, due: Size) {
  require are_distinct(shots)

  spec wrongs = wrongly_awarded(shots, team, due)
  claim wrongly_awarded(without(shots, wrongs), team, due).size == 0
  claim shot_by(without(shots, wrongs), team) == min(shot_by(shots, team), due)

  if shots.last() is some(last) {
    before = shots[..shots.size - 1]
    earlier = wrongly_awarded(before, team, due)
    the_rest_stand(before, team, due)
    prove without(before, wrongs) == without(before, earlier) by {
      filter_same(
        before,
        shot => not wrongs.has(:awarded(shot)),
        shot => not earlier.has(:awarded(shot)),
      )
    }

    stands = last.shooter.side == team and shot_by(before, team) < due
    prove without(shots, wrongs) == without(before, earlier) + if stands { [last] } else { [] }
  }
}

spec fn due_for(game: Game, position: Int) -> Size {
  require 0 <= position < game.log.fouls().size

  earlier = bonus.earlier_fouls(game.log.fouls(), position)
  bonus.shots_due(game.log.fouls()[position].charge, earlier, game.setup.team_foul_limit)
}

proof fn in_parts(game: Game, position: Int) {
  require 0 <= position < game.log.fouls().size

  spec team = game.log.fouls()[position].charge.player.side.opponent()
  spec due = due_for(game, position)
  spec awarded = wrongly_awarded(all_shots(game, position), team, due)
  spec missed = wrongly_missed(shot_by(all_shots(game, position), team), team, due)
  claim all_shots(game, position)
    == game.log.linked_to(position).filter(shot => not shot.is_cancelled)
  claim wrong_for(game, position) == awarded + missed
  claim awarded_for(game, position) == awarded
  claim missed_for(game, position) == missed

  as_filtered(game, position, game.log.all_free_throws().size)
  sorting_out(awarded, missed)
}

proof fn sorting_out(awarded: [WrongFreeThrow], missed: [WrongFreeThrow]) {
  require every wrong in awarded { wrong is :awarded(_) }
  require every wrong in missed { wrong is :missed(_, _) }

  claim (awarded + missed).filter(wrong => wrong is :awarded(_)) == awarded
  claim (awarded + missed).filter(wrong => wrong is :missed(_, _)) == missed

  filter_all(awarded, wrong => wrong is :awarded(_))
}

pub proof fn cancelling_clears(before: Game, after: Game, position: Size) {
  require before.is_in_order(), position < before.log.fouls().size
  require drops(before, after, wrong_for(before, position))
  require after.log.all_free_throws().size == before.log.all_free_throws().size

  claim clears_awarded(before, after, position)

  prove every other in 0..before.log.fouls().size {
    wrong_for(after, other)
      == if other == position { missed_for(before, position) } else { wrong_for(before, other) }
  } by {
    after_cancelling(before, after, position, other)
  }
}

proof fn after_cancelling(before: Game, after: Game, position: Int, other: Int) {
  require before.is_in_order()
  require 0 <= position < before.log.fouls().size, 0 <= other < before.log.fouls().size
  require drops(before, after, wrong_for(before, position))
  require after.log.all_free_throws().size == before.log.all_free_throws().size

  claim wrong_for(after, other)
    == if other == position { missed_for(before, position) } else { wrong_for(before, other) }

  size = before.log.all_free_throws().size
  dropped = wrong_for(before, position)
  shots = all_shots(before, other)
  in_parts(before, other)
  in_parts(after, other)
  dropping(before, after, dropped, other, size)
  if other == position {
    team = before.log.fouls()[position].charge.player.side.opponent()
    due = due_for(before, position)
    awarded = wrongly_awarded(shots, team, due)
    shots_are_distinct(before, position, size)
    the_rest_stand(shots, team, due)
    prove without(shots, dropped) == without(shots, awarded) by {
      filter_same(
        shots,
        shot => not dropped.has(:awarded(shot)),
        shot => not awarded.has(:awarded(shot)),
      )
    }
  } else {
    links_by_value(before, position)
    prove every shot in shots { not dropped.has(:awarded(shot)) }
    prove without(shots, dropped) == shots
  }
}

proof fn one_fewer_missed(given: Size, team: Side, due: Size) {
  require given < due

  claim wrongly_missed(given + 1, team, due) == wrongly_missed(given, team, due)[1..]

  if given + 1 < due { one_fewer_missed(given, team, due - 1) }
}

// `after` has one more free throw, which the foul at `position` owed to its shooter's team.
spec fn adds_owed(before: Game, after: Game, position: Size) -> Bool {
  size = before.log.all_free_throws().size
  position < before.log.fouls().size
    and missed_for(before, position).size > 0
    and drops(before, after, [])
    and after.log.all_free_throws().size == size + 1
    and after.log.foul_of(size) == position
    and not after.log.all_free_throws()[size].is_cancelled
    and after.log.all_free_throws()[size].shooter.side
      != before.log.fouls()[position].charge.player.side
}

pub proof fn shooting_clears(before: Game, after: Game, position: Size) {
  require adds_owed(before, after, position)

  claim clears_first_missed(before, after, position)

  left = awarded_for(before, position) + missed_for(before, position)[1..]
  prove every other in 0..before.log.fouls().size {
    wrong_for(after, other) == if other == position { left } else { wrong_for(before, other) }
  } by {
    after_shooting(before, after, position, other)
  }
}

proof fn after_shooting(before: Game, after: Game, position: Size, other: Int) {
  require adds_owed(before, after, position), 0 <= other < before.log.fouls().size

  claim wrong_for(after, other)
    == if other == position {
      awarded_for(before, position) + missed_for(before, position)[1..]
    } else {
      wrong_for(before, other)
    }

  size = before.log.all_free_throws().size
  shots = all_shots(before, other)
  in_parts(before, other)
  in_parts(after, other)
  dropping(before, after, [], other, size)
  prove without(shots, []) == shots
  if other == position {
    team = before.log.fouls()[position].charge.player.side.opponent()
    prove all_shots(after, position) == shots + [after.log.all_free_throws()[size]]
    one_fewer_missed(shot_by(shots, team), team, due_for(before, position))
  }
}
