# Notes

## Rules that must always hold
1. After any amendment, the team fouls and the bonus are what I'd get by counting the amended events
   from scratch.
2. What a foul costs depends only on that foul and the earlier fouls of its period.
3. Every free throw that shouldn't have been shot is listed, and so is every one that should have
   been and wasn't. No others are. A cancelled free throw counts as never shot, so it's never listed.
4. An amendment is refused just when it adds a contradiction, such as a player who fouls out and yet
   appears later. A play at the very time of a player's last foul is never one.
5. Every recorded free throw stays linked to exactly one foul. None is ever removed, or linked to
   another. So a foul that has one, even a cancelled one, is never deleted.
6. Nothing changes until I say yes. An amendment then changes only the foul that I amended. `cancel`,
   `reinstate` and `shoot` change only that foul's free throws, and the score as previewed, and never a
   foul, a team foul count or the bonus.
7. If a game loads, no line break has hidden one of its events, and no play has swallowed a whole event.
   A line break is a carriage return, a vertical tab, a form feed, U+0085, U+2028 or U+2029.
8. Cancelling and shooting take off the list of wrong free throws just those that they put right, and
   never add one. A rightly awarded free throw is never cancelled.
9. After a delete, the team fouls and the bonus are what they'd be if I had never typed that foul.
10. Nothing is deleted until I say yes, and then only the foul that I named. Its line goes, with its
    line ending, and every other line stays as it was, byte for byte.
11. No piped command is dropped as an answer without my being told.
12. After a yes, the console says "Committed" just when it has put the change in the file. The one
    exception is a save that fails when the file can't be read either. The console then reports the
    error, though the change may be there.

## Other rules
- The counts are FIBA's: a team may commit four fouls in a period before a personal foul costs two
  free throws, and a player is out at five. A game file can change both numbers. There's no
  one-and-one, no last-two-minutes rule, and no ejection for two technical fouls.
- Overtime's team fouls start at zero, like any period's, though FIBA carries the fourth period's on.
- A void foul stays in the list until it's deleted. Its free throws stay linked to it, and are listed
  as wrongly awarded.
- A deleted foul's time goes with it, as a void foul's doesn't. Its period may then start at a later
  event, and a late free throw may have as much time left as the last event that remains.
- A game that contradicts itself loads, with a warning, since a wrongly charged foul can cause that.
- A period starts at its first event, if that has one or more whole minutes left. A player who fouls
  out at the buzzer may be replaced then. README.md gives the limit of this.
- A commit replaces the file, so that a crash can't leave half a game. What another program adds can
  be lost, as README.md says.
- After a failed save, the file holds the change if it has gained and lost the lines that the change
  would, whatever else has changed in it. The same change by someone else, before the yes, doesn't count.
- A free throw's time isn't judged, so one in a later period than its foul can stand.
- Undoing an amendment that removed a contradiction would add one, so it's refused, and takes an edit
  of the file.
- Commands that are typed at a terminal never make the exit code 1, even with `| tee` or `> file`.
- Events at the same time are in the order of their lines.
- Only a game file's earliest mistake is reported. A carriage return in the middle of a line comes
  first, then an unusual line break, and then that line's other mistakes. Line numbers count line feeds
  alone. A no-break space counts as a word.
- If a team's line ends in an unusual line break, its last player's name is saved without that. A name
  that's nothing else is saved as a no-break space, which matches it.
- "two events on one line" comes after any mistake in that play's own time or player. The word after
  the time has to be in lower case, as an event's is.
- Players and foul labels match in any case, and no two players in a game may share a name. Turkish
  I and ı, and İ and i, count as different letters.
- Appearing means a play, a free throw (even a cancelled one), a foul that counts or coming on. Going
  off counts too, if the clock has run since the player fouled out.
- A player's last foul is the one that reaches the limit, even if the file has more after it.
- A substitution says nothing about other periods, since lineups change between them with no record.
- An amendment that contradicts an earlier substitution is refused too.
- Free throws by the team that fouled are all wrongly awarded. Of the other team's, the first ones
  stand, up to the number due. Which of its players shot them isn't judged.
- A reinstated free throw has its old place in that order, so it can make a late one wrongly awarded.
- A late free throw may be shot by a player whom the substitutions put on the bench, and at any time
  if the last period has no events yet. Events that are added below it can't have more time left.
- A late free throw that was mistyped takes an edit of the file, since it stands and can't be cancelled.
- A late free throw's time is saved as the console shows it, so `01:15.0` becomes `1:15`. Its line ends
  as the file's last whole line does, and a last line that had no ending is given one first.
- Charging a void foul restores it, and changing only its kind doesn't.
- To swap two fouls when each step would be refused, void one first.
- Amending a foul rewrites its line and no other, and the old line isn't kept. Cancelling and
  reinstating leave the rest of a free throw's line as it was, spacing included.
- A game file that something else changes is loaded again at the next command. If it changes while the
  question is open, the amendment isn't committed.
- At the prompt's question, Ctrl-C and the end of the input are a no. Without a prompt, Ctrl-C ends the
  console. A terminal that can't draw (`TERM=dumb`) has none, and reads answers as from a pipe.
- The history of typed lines lasts for one session.
