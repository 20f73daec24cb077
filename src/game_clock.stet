// Follows the clock through a game's events, to tell which of them share a stoppage.
import ./events { Stamp }

const minute = 600  // in tenths of a second

// True if the clock didn't run from `a` to the later event `b`. A game file doesn't say how long a
// period is, so a period is taken to start at its first event, if a period can be that long.
pub spec fn stood_still(stamps: [Stamp], a: Stamp, b: Stamp) -> Bool {
  if a.period == b.period { return a.clock == b.clock }

  a.clock == 0
    and b.period == a.period + 1
    and is_period_length(b.clock)
    and every other in stamps {
      if other.period == b.period { other.clock <= b.clock }
    }
}

// A period lasts one or more whole minutes.
spec fn is_period_length(tenths: Int) -> Bool { tenths >= 600 and tenths % 600 == 0 }

// Time never runs backward, and `stoppage` says just what the periods and the clock do.
pub spec fn keeps_time(stamps: [Stamp]) -> Bool {
  every a in stamps {
    every b in stamps {
      if a.line < b.line {
        (a.period < b.period or (a.period == b.period and a.clock >= b.clock))
          and (a.stoppage == b.stoppage) == stood_still(stamps, a, b)
      }
    }
  }
}

pub proof fn order_is_ignored(these: [Stamp], those: [Stamp]) {
  require every at: Stamp { these.has(at) == those.has(at) }

  claim if keeps_time(these) { keeps_time(those) }
}

// `reading` is the time left at this period's latest event, and `stamps` are all those given so
// far.
pub type GameClock {
  pub readonly period: Size = 0,
  pub readonly reading: Size? = none,
  stoppage: Size = 0,
  pub readonly stamps: ProofOnly<List<Stamp>> = proof_only([]),
}
  claim keeps_time(@stamps)
  claim every at in @stamps { at.period <= @period and at.stoppage <= @stoppage }
  claim every at in @stamps {
    if at.period == @period { @reading is some(now) and at.clock >= now }
  }
  claim if @reading is some(now) {
    any at in @stamps { at.period == @period and at.clock == now }
  }
  claim every at in @stamps {
    (at.stoppage == @stoppage) == match @reading {
      some(now) => stood_still(@stamps, at, Stamp { line: 0, period: @period, clock: now })
      none => at.clock == 0 and at.period + 1 == @period
    }
  }

pub fn GameClock.new() -> GameClock { GameClock {} }

pub fn GameClock.is_same_as(self, other: GameClock) -> Bool {
  (@period, @reading, @stoppage) == (other.period, other.reading, other.stoppage)
}

pub fn GameClock.start_period(edit self) {
  claim @period == old @period + 1 and @reading is none and @stamps == old @stamps

  if @reading != 0 { @stoppage += 1 }  // The rest of the last period was played.
  @period += 1
  @reading = none
}

// Returns none if the event has more time left than the last one.
pub fn GameClock.stamp(edit self, line: Size, now: Size) -> Stamp? {
  proved require every at in @stamps { at.line < line }

  claim (result is none) == (old @reading is some(before) and now > before)
  claim @period == old @period
  claim if result is some(at) {
    at.line == line
      and at.period == @period
      and at.clock == now
      and @reading == now
      and @stamps == old @stamps + [at]
  }

  if @reading is some(before) and now > before { return none }

  has_run = if @reading is some(before) { now < before } else { now == 0 or now % minute != 0 }
  if has_run { @stoppage += 1 }
  @reading = now
  at = Stamp { line, period: @period, clock: now, stoppage: @stoppage }
  @stamps = proof_only(@stamps + [at])
  at
}
