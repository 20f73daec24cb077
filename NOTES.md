# Notes

## Rules that must always hold
1. After any change, the team fouls and the bonus are what I'd get by counting the events from scratch.
   A deleted foul counts as if I had never typed it.
2. What a foul costs depends only on that foul and the earlier fouls of its period.
3. Every free throw that shouldn't have been shot is listed, and so is every one that should have
   been and wasn't. No others are, and a cancelled one counts as never shot. Cancelling and shooting
   take off the list just those that they put right, and never add one. A rightly awarded free throw is
   never cancelled.
4. An amendment is refused just when it adds a contradiction, such as a player who fouls out and yet
   appears later. A play at the very time of a player's last foul is never one.
5. Every recorded free throw stays linked to exactly one foul. None is ever removed, or linked to
   another. So a foul that has one, even a cancelled one, is never deleted.
6. Nothing changes until I say yes, and then only what I named. An amendment changes only that foul. A
   remedy changes only that foul's free throws, and the score as previewed, and never a foul, a team
   foul count or the bonus. A deletion takes out that foul's line, with its line ending, and every other
   line stays as it was, byte for byte.
7. If a game loads, no line break has hidden one of its events, and no play has swallowed a whole event.
   A line break is a carriage return, a vertical tab, a form feed, U+0085, U+2028 or U+2029.
8. No piped command is dropped as an answer without my being told.
9. After a yes, the console says "Committed" just when it has put the change in the file. The one
   exception is a save that fails when the file can't be read either. The console then reports the
   error, though the change may be there.

## Other rules

### The game
- There's no one-and-one, no last-two-minutes rule, and no ejection for two technical fouls.
- Overtime's team fouls start at zero, like any period's, though FIBA carries the fourth period's on.
- Events at the same time are in the order of their lines.
- A player's last foul is the one that reaches the limit, even if the file has more after it.
- A free throw's time isn't judged, so one in a later period than its foul can stand.
- Players and foul labels match in any case, and no two players in a game may share a name. Turkish
  I and ı, and İ and i, count as different letters.

### Changes
- A void foul stays in the list until it's deleted. Its free throws are listed as wrongly awarded.
- Charging a void foul restores it, and changing only its kind doesn't.
- Undoing an amendment that removed a contradiction would add one, so it's refused, and takes an edit
  of the file. To swap two fouls when each step would be refused, void one first.
- A reinstated free throw has its old place among its foul's, so it can make a late one wrongly awarded.
- A late free throw may be shot by a player whom the substitutions put on the bench, and at any time
  if the last period has no events yet. Events that are added below it can't have more time left.
- A late free throw that was mistyped takes an edit of the file, since it stands and can't be cancelled.
- A deleted foul's time goes with it, as a void foul's doesn't. Its period may then start at a later
  event, and a late free throw may have as much time left as the last event that remains.

### Loading
- A game that contradicts itself loads, with a warning, since a wrongly charged foul can cause that.
- A game file that something else changes is loaded again at the next command. If it changes while the
  question is open, nothing is committed.
- Only a game file's earliest mistake is reported. A carriage return in the middle of a line comes
  first, then an unusual line break, and then that line's other mistakes. Line numbers count line feeds
  alone. A no-break space counts as a word.
- "two events on one line" comes after any mistake in that play's own time or player. The word after
  the time has to be in lower case, as an event's is.

### Saving
- Amending a foul rewrites its line and no other, and the old line isn't kept. Cancelling and
  reinstating leave the rest of a free throw's line as it was, spacing included.
- A late free throw's time is saved as the console shows it, so `01:15.0` becomes `1:15`. Its line ends
  as the file's last whole line does, and a last line that had no ending is given one first.
- If a team's line ends in an unusual line break, its last player's name is saved without that. A name
  that's nothing else is saved as a no-break space, which matches it.
- After a failed save, the file holds the change if it has gained and lost the lines that the change
  would, whatever else has changed in it. The same change by someone else, before the yes, doesn't count.

### The terminal
- At the prompt's question, Ctrl-C and the end of the input are a no. Without a prompt, Ctrl-C ends the
  console. A terminal that can't draw (`TERM=dumb`) has none, and reads answers as from a pipe.
- The history of typed lines lasts for one session.
