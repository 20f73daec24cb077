# Team Foul Bonus Console

A console for a basketball scorer who learns that a foul was charged to the wrong player or team, or
was never a foul. Each amendment recounts the team fouls and the bonus, lists the free throws that
were wrongly awarded or wrongly missed (due, but never given), and asks before it's saved to the game
file. An amendment that would contradict a later event is refused. The scorer can then cancel the
wrongly awarded free throws, and record the missed ones when they're shot. A foul that was typed by
mistake can be deleted.

## Running it

    stet build
    cp examples/final.game tmp/final.game
    tmp/main tmp/final.game

The console shows the game's status, and then takes commands:

    > charge F3 Lee
    F3 at P1 7:12: Novak (Hawks), personal -> Lee (Owls), personal
    Period  Team   Fouls   In the bonus
    1       Hawks  5 -> 4  no
    1       Owls   1 -> 2  after F5 at 5:48 -> after F6 at 4:10
    Free throws: 2 wrongly awarded, 0 wrongly missed
      F6  P1 4:10  wrongly awarded  Moss (Owls), scored  (new)
      F6  P1 4:10  wrongly awarded  Moss (Owls), scored  (new)
    Commit this amendment? [y/N] y
    Committed.
    > charge F10 Diaz
    Refused. The amendment would contradict other events:
      Diaz (Hawks) fouls out at P2 3:57 (line 27), yet appears at P2 1:15 (line 29)
    > cancel F6
    F6 at P1 4:10: cancel 2 free throws
    No free throw was wrongly awarded or missed.
    No longer wrong:
      F6  P1 4:10  wrongly awarded  Moss (Owls), scored
      F6  P1 4:10  wrongly awarded  Moss (Owls), scored
    Score change: Hawks 0, Owls -2
    Commit this amendment? [y/N] y
    Committed.

| Command | What it does |
|-|-|
| `charge FOUL PLAYER [KIND]` | charges a foul to another player, of either team |
| `kind FOUL KIND` | changes what kind of foul it was |
| `void FOUL`, `restore FOUL` | says that it was never a foul, or that it was after all |
| `delete FOUL` | takes a foul that was typed by mistake out of the game and its file, unless it has free throws |
| `cancel FOUL` | cancels all that foul's wrongly awarded free throws |
| `reinstate FOUL` | reinstates all its cancelled ones, even if they're then wrong again |
| `shoot FOUL PLAYER made\|missed TIME` | records one of its wrongly missed ones, shot late, in the game's last period |
| `status` | shows the bonus, the wrong free throws and any contradictions |
| `fouls [PERIOD]` | lists the fouls, with the free throws due and shot |
| `points` | shows each team's points from wrongly awarded free throws, its cancelled points and the shots that it's owed |
| `help`, `quit` | |

`delete` asks and saves as amendments do, and previews what voiding the foul would. Its line then goes
from the file, and the other fouls keep their labels. It fails for a foul that has any free throw
recorded, even a cancelled one, since that would be left with no foul. Such a foul can still be voided.

`cancel`, `reinstate` and `shoot` ask and save as amendments do. Amending a foul never cancels or
reinstates anything. A late free throw goes at the file's end, with a TIME such as `1:15`. It's refused
if its shooter's team fouled, if it has more time left than the last period's last event, or if its
shooter has fouled out. A free throw's point belongs to its shooter's team.

At a terminal, Tab completes commands, fouls, players, kinds and outcomes, and Up recalls earlier lines.
Commands can also be piped in, with each answer on a line of its own. There y or yes commits, and n, no,
a blank line or the input's end is a no, in any case and with any spaces around it. Any other line is
quoted back, isn't run, and counts as a failed command. With piped commands, the exit code is 1 if one
failed or was refused. It's 2 if the game can't be loaded.

When the output isn't the terminal, as with `| tee out` or `> file`, there's no prompt, Tab or Up. The
question follows its preview in the output, so with `> file` neither is on the screen. Answers are then
read as from a pipe.

If the output can't be written, as on a full disk, the console still runs every command, and a yes still
commits, though its preview and "Committed." are lost. When it ends, it says on standard error that it
couldn't write its output, and exits with 101. If the output is a pipe that has closed, as after
`| head`, it stops at its next write with no message, and exits with 141. What it had committed stays.

A commit replaces the game file with a new one, so an event that another program adds during the
commit can be lost, with no warning. A program that holds the file open, as `feed >> game` does, goes
on writing to the old one, and all that it adds from then on is lost.

If a save fails, the console reads the file again. If the change is there, as when the disk fails at the
last step, it says "Committed, but the disk reported an error, so a power cut could undo it." That counts
as a failed command, and later commands see the change. If the file can't be read either, the console
reports the error, so look at `status` or `fouls` before you enter the command again.

## The game file

    # A line that starts with # is a comment. The limits are optional, and these are the defaults.
    home Hawks Diaz Okafor Novak
    away Owls Lee Kim Moss
    team-foul-limit 4
    player-foul-limit 5

    period 1
    9:41 foul F1 Diaz shooting2
    9:41 free-throw F1 Lee made
    9:41 free-throw F1 Lee missed
    9:41 free-throw F1 Lee made cancelled
    9:41 sub Novak for Diaz
    7:12 foul F2 Kim personal void
    0:03.4 play Moss anything else that shows a player on the court

A team, a player and a foul's label are one word each. Periods count up from 1, and times count down.
A free throw names the earlier foul that it was shot for. One that's `cancelled` stays linked to that
foul, and is still an appearance by its shooter. Otherwise it counts as never shot: it's never listed
as wrong, isn't in the `Shot` column, and fills none of the places due.

A comment needs a line of its own, so a word that's just `#` on a team's line stops the game from
loading. Names such as `#4` are players. Lines end in LF or CR LF. One with words on both sides of
another line break stops the game from loading too, even if it's a comment. Those breaks are a carriage
return, a vertical tab, a form feed, U+0085, U+2028 and U+2029.

An event that's appended to a file with no last line ending joins that line, as in
`1:15 play Diaz jump shot1:00 foul F14 Lee personal`. So a game doesn't load if, after a play's player,
a word that ends in a time comes just before the word `foul`, `free-throw`, `sub` or `play`. That has
two limits. An innocent description like that, such as `layup on a 0:03 play`, needs rewording. And
whatever else is joined to a play or a comment isn't noticed, such as `period 2` after a play, or a foul
after a comment.

A team is in the bonus once its opponent has `team-foul-limit` fouls in the period. A player is out
at `player-foul-limit` fouls in the game. Every kind but `bench` counts toward both.

| Kind | Free throws |
|-|-|
| `personal` | 2 if the fouled team is in the bonus, and otherwise none |
| `offensive`, `double` | none |
| `and-one`, `technical`, `bench` (a coach's technical; list the coach with the players) | 1 |
| `shooting2`, `flagrant` | 2 |
| `shooting3` | 3 |

Two things are contradictions: a player who appears after fouling out, and a foul (other than a
technical) by a player whom the period's substitutions put on the bench. A play in the same period and
at the same time as a player's last foul, such as an offensive foul's turnover, isn't an appearance,
whichever line comes first. A free throw, a foul that counts or coming on is one at once.

Within a period, only a substitution brings a player back from the bench. A play or a free throw doesn't,
so if a return wasn't recorded, add its `sub` line before you charge that player with a later foul.

A player who fouls out has to go off before the clock runs, which after a foul at the buzzer may be at
the next period's start. The file doesn't give a period's length, so a period is taken to start at its
first event, if that has one or more whole minutes left. A late substitution at exactly 2:00, with
nothing recorded earlier in the period, is therefore not seen as a contradiction.

## What's proved, and what's tested

Here an amendment is a `charge`, `kind`, `void` or `restore`, and a change is any command that alters
the game.

Proved, for any game that loads:
- **Line endings.** No line has words on both sides of any of the six line breaks above, so none of them
  hides an event.
- **Joined events.** No play's description has a word that ends in a time just before `foul`,
  `free-throw`, `sub` or `play`, so none holds a whole event. Reading a time is only tested.
- **The bonus.** The team fouls, the foul that starts the bonus and the free throws due are what you'd
  get by counting the fouls from scratch. What a foul costs depends only on that foul and the earlier
  fouls of its period.
- **Links.** Every recorded free throw is linked to exactly one foul, the one that its line names. No
  command removes a free throw or changes its link. For `delete`, that rests on the check below.
- **Wrong free throws.** The list has just those that were wrongly awarded or wrongly missed, each once.
  A cancelled one counts as never shot. Which of the fouled team's players shot isn't judged.
- **Contradictions.** The two kinds that are described above are always found, and nothing else is. As
  it says there, a late substitution can pass if nothing earlier in its period is recorded.
- **Refusals.** An amendment is refused if, and only if, it would add a contradiction that the game
  didn't already have. Voiding a foul is never refused.
- **Amendments.** The one that's committed is the one that you just typed, and nothing else in the game
  changes.
- **Putting free throws right.** `cancel` cancels just that foul's wrongly awarded free throws, and
  `reinstate` reinstates just its cancelled ones. `shoot` adds just the one that you typed, in place of
  the foul's first wrongly missed one. None of them changes a foul or another event, or adds a
  contradiction. `cancel` and `shoot` take what they put right off the list, and leave the rest of it.
- **Deleting.** The foul that's deleted is the one that you just named.
- **Being asked.** `cancel`, `reinstate` and `shoot` ask for a yes unless there's nothing to do, or the
  shooter's team fouled, or the clock has passed that time, or the shooter is out. `delete` asks unless
  the foul has a free throw.
- **Previews.** A preview is made from the same change that a yes commits. For `delete`, it's made from
  voiding that foul.
- **Saving.** Only the game file is saved, and only after a yes to a change that wasn't refused. From a
  pipe, only y or yes is a yes. Just before saving, the file is checked to be as it was for the preview.
- **Failed saves.** A save counts as safe just when replacing the file succeeded. Otherwise it counts
  as made only if the file was read again and the change was found. Finding it is only tested, with each
  of a save's calls to the disk failing in turn.
- **Piped answers.** A line that comes where an answer is due, and isn't a yes, a no or blank, always
  makes the command fail. The message that quotes it is only tested.
- **The prompt.** It's opened only if the output goes to a terminal.
- **The file's other lines.** An amendment rewrites only the foul's line, and `delete` takes out only
  that line and its ending. `cancel` and `reinstate` rewrite only the lines of the foul's free throws.
  `shoot` only adds to the end. That the right line was found rests on the check below.

Checked on every commit: before the new text is saved, it's read back, and has to give the game with
just that change. If it didn't, the console would stop and leave the file as it was. It's proved that no
save skips this check. For `delete`, it's also proved that passing it means that the team fouls, the
bonus and the free throws due are as if the foul had never been typed, and that every free throw keeps
its foul. The rest of the check, and that it always passes, are only tested.

Where the proofs stop, and so what's only tested:
- **Reading the game file.** The proofs are about the game as it was read. Its events are proved to be
  in order. It isn't proved that no line is skipped, or that every valid file loads. Nor is it proved
  that the teams, limits, players, periods, times, labels, kinds, outcomes, `void` and `cancelled` are
  read as they're written, or that line numbers are right. Refusing a `#` on a team's line, and each
  mistake's message, are only tested too.
- **Reading what you type.** The proofs start from a line that has been read. Getting that line from the
  terminal or a pipe is only tested, and so are Tab, the keys that answer the question, and reading the
  TIME for `shoot`.
- **That no command is ignored.** It's proved that no other change is saved in place of yours, but not
  that the console takes up every one that you type.
- **Printing.** The proofs are about the counts and lists, and not the text that shows them in `status`,
  `fouls` and the previews. Nor do they cover "Committed.", the marks of what's new, which reason a
  failed command gives, or the order of the contradictions and whether one is listed twice.
- **That a deletion never adds a contradiction,** and that the game afterwards is as its preview showed.
- **Points.** The numbers in `points`, and a preview's change in the score.
- **The layout of a free throw's line,** such as its spacing and its line ending.
- **`help`, `quit` and the exit codes,** and when a changed file is loaded again.
- **Two consoles on one file,** and crashes during a save. Consoles take turns, but an editor or a feed
  doesn't, so what it writes in the instant before a commit replaces the file can be lost.

The proofs are about calls that return, so they don't rule out a panic. They take Stet's libraries as
right, including how names are matched in any case.

Generated games and amendments are compared with a slow model of the rules, and so is all that a
generated session prints and saves, including deletions and the commands that put free throws right. A
script runs the built program on a game of 100,000 fouls, one of which has 100,000 free throws to cancel.
