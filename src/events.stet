// The things that a game's event list records.

pub type Side = home | away

pub fn Side.opponent(self) -> Side {
  if self is :home { :away } else { :home }
}

pub data Player { name: Text, side: Side }

// When an event happened. Events are ordered by their line in the game file, since several can
// share a reading of the clock. The clock is the time left in the period, in tenths of a second.
// Events have the same `stoppage` if the clock didn't run between them.
pub data Stamp { line: Size, period: Size, clock: Size, stoppage: Size = 0 }

// The time left, as in 9:41 or 0:03.4.
pub fn time_text(clock: Size) -> Text {
  whole = "{clock / 600}:{(clock / 10 % 60).zero_pad(2)}"
  if clock % 10 == 0 { whole } else { "{whole}.{clock % 10}" }
}

// Reads 9:41 or 0:03.4 as tenths of a second.
pub fn parse_clock(word: Str) -> Size? {
  (whole, fraction) = word.cut('.')
  (minutes_text, some(seconds_text)) = whole.cut(':') else return none
  tenths_text = fraction else "0"
  if minutes_text.size > 2 or seconds_text.size != 2 or tenths_text.size != 1 { return none }

  minutes = try minutes_text.parse_digits(10)
  seconds = try seconds_text.parse_digits(10)
  tenths = try tenths_text.parse_digits(10)
  if seconds >= 60 { return none }
  (minutes * 60 + seconds) * 10 + tenths
}

// The longest word that `parse_clock` reads has two digits of minutes, and tenths.
pub const max_time_size = "10:00.0".size

// `shots` is the free throws that a foul costs, and `bonus_shots` is what it costs once the other
// team is in the bonus. A foul that `counts` is a team foul, and one of its player's own.
pub table Kind   | word: Str   | shots: Size | bonus_shots: Size | counts: Bool | needs_court: Bool {
  personal       | "personal"  | 0           | 2                 | true         | true
  offensive      | "offensive" | 0           | 0                 | true         | true
  double         | "double"    | 0           | 0                 | true         | true
  and_one        | "and-one"   | 1           | 1                 | true         | true
  shooting_two   | "shooting2" | 2           | 2                 | true         | true
  shooting_three | "shooting3" | 3           | 3                 | true         | true
  flagrant       | "flagrant"  | 2           | 2                 | true         | true
  technical      | "technical" | 1           | 1                 | true         | false
  bench          | "bench"     | 1           | 1                 | false        | false
}

pub fn Kind.words() -> List<Text> { Kind.all.map(kind => copy kind.word) }

pub fn Kind.from_word(word: Str) -> Kind? { Kind.all.first_where(kind => kind.word == word) }

// What a foul is recorded as, which is all that an amendment can change. A void foul is one that
// was never a foul at all. It stays in the list so that its free throws keep their link.
pub data Charge { player: Player, kind: Kind, is_void: Bool = false }

pub fn Charge.counts(self) -> Bool { not @is_void and @kind.counts }

pub data Foul { label: Text, at: Stamp, charge: Charge }

// A cancelled free throw counts as never shot, except that it still shows its shooter on the court.
pub data FreeThrow { at: Stamp, shooter: Player, is_made: Bool, is_cancelled: Bool = false }

// Anything else that shows a player on the court, such as a shot or a rebound.
pub data Play { at: Stamp, player: Player }

pub data Substitution { at: Stamp, enters: Player, leaves: Player }
