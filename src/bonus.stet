// Team fouls, the bonus, and the free throws that each foul calls for.
//
// Nothing here is kept from one change to the next. It's all counted again from the fouls, so
// it can't go stale. `limit` is how many fouls a team may commit in a period without penalty.
import ./events { Charge, Foul, Side }

// What follows from one foul. `earlier` is how many fouls its team already had in the period.
pub data Ruling { earlier: Size, shots: Size }

// One team's fouls in one period. `limit_reached_by` is the position of the foul that put the
// other team in the bonus.
pub data Tally { fouls: Size = 0, limit_reached_by: Size? = none }

pub type Bonus { pub readonly rulings: List<Ruling>, tallies: Map<(Size, Side), Tally> }

pub fn Bonus.tally(self, period: Size, side: Side) -> Tally {
  @tallies.get((period, side)) else Tally {}
}

pub spec fn team_fouls(fouls: [Foul], period: Int, side: Side) -> Int {
  fouls.count(foul => {
    foul.at.period == period
      and foul.charge.player.side == side
      and not foul.charge.is_void
      and foul.charge.kind is not :bench
  })
}

// The fouls of the same team and period that came before the one at `position`.
pub spec fn earlier_fouls(fouls: [Foul], position: Int) -> Int {
  require 0 <= position < fouls.size

  team_fouls(fouls[..position], fouls[position].at.period, fouls[position].charge.player.side)
}

spec fn reaches_limit(fouls: [Foul], position: Int, period: Int, side: Side, limit: Int) -> Bool {
  0 <= position < fouls.size
    and team_fouls(fouls[..position], period, side) == limit - 1
    and team_fouls(fouls[..position + 1], period, side) == limit
}

pub fn shots_due(charge: Charge, earlier: Int, limit: Int) -> Size {
  // Only a personal foul is changed by the bonus, and a foul that never was costs nothing.
  claim if charge.is_void { result == 0 }
  claim if not charge.is_void {
    result == match charge.kind {
      :personal => if earlier >= limit { 2 } else { 0 }
      :offensive | :double => 0
      :and_one | :technical | :bench => 1
      :shooting_two | :flagrant => 2
      :shooting_three => 3
    }
  }

  if charge.is_void { return 0 }
  if earlier >= limit { charge.kind.bonus_shots } else { charge.kind.shots }
}

pub fn count(fouls: [Foul], limit: Int) -> Bonus {
  require limit >= 1

  claim result.rulings.size == fouls.size
  claim every i in 0..fouls.size {
    result.rulings[i].earlier == earlier_fouls(fouls, i)
      and result.rulings[i].shots == shots_due(fouls[i].charge, result.rulings[i].earlier, limit)
  }

  claim every period: Size, side: Side {
    result.tally(period, side).fouls == team_fouls(fouls, period, side)
      and (result.tally(period, side).limit_reached_by is not none)
        == (team_fouls(fouls, period, side) >= limit)
  }

  claim every period: Size, side: Side {
    if result.tally(period, side).limit_reached_by is some(i) {
      reaches_limit(fouls, i, period, side, limit)
    }
  }

  var bonus = Bonus { rulings: [], tallies: Map() }
  for position, foul in fouls {
    invariant bonus.rulings.size == position
    invariant every i in 0..position {
      bonus.rulings[i].earlier == earlier_fouls(fouls, i)
        and bonus.rulings[i].shots == shots_due(fouls[i].charge, bonus.rulings[i].earlier, limit)
    }

    invariant every period: Size, side: Side {
      bonus.tally(period, side).fouls == team_fouls(fouls[..position], period, side)
        and (bonus.tally(period, side).limit_reached_by is not none)
          == (bonus.tally(period, side).fouls >= limit)
    }

    var tally = bonus.tally(foul.at.period, foul.charge.player.side)
    bonus.rulings.push(Ruling {
      earlier: tally.fouls,
      shots: shots_due(foul.charge, tally.fouls, limit),
    })

    if foul.charge.counts() {
      tally.fouls += 1
      if tally.fouls == limit { tally.limit_reached_by = position }
      bonus.tallies[(foul.at.period, foul.charge.player.side)] = tally
    }
  }

  bonus
}

// Take two games, and a foul in each. If the fouls are the same, and so are the earlier fouls of
// their period, they have the same consequence, whatever happens later or in other periods.
pub proof fn only_earlier_fouls_of_the_period_matter(
  a: [Foul],
  i: Size,
  b: [Foul],
  j: Size,
  limit: Int,
) {
  require limit >= 1, i < a.size, j < b.size, a[i] == b[j]
  require a[..i].filter(foul => foul.at.period == a[i].at.period)
    == b[..j].filter(foul => foul.at.period == a[i].at.period)

  claim count(a, limit).rulings[i] == count(b, limit).rulings[j]

  // In each game, the count comes from that period's earlier fouls alone.
  other_periods_add_nothing(a[..i], a[i].at.period, a[i].charge.player.side)

  // Those are the same fouls in the second game.
  other_periods_add_nothing(b[..j], a[i].at.period, a[i].charge.player.side)
}

proof fn other_periods_add_nothing(fouls: [Foul], period: Int, side: Side) {
  claim team_fouls(fouls, period, side)
    == team_fouls(fouls.filter(foul => foul.at.period == period), period, side)

  if fouls.size > 0 {
    other_periods_add_nothing(fouls[..fouls.size - 1], period, side)
  }
}
