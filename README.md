# Team Foul Bonus Console

This is a console for a basketball scorer who learns that a foul was charged to the wrong player or
team, or was never a foul. You amend the foul, and the console recounts the team fouls and the bonus.
It lists the free throws that were wrongly awarded, and those that were wrongly missed, which means
due but never given. It asks before it saves anything, and refuses an amendment that would contradict
another event.

## Amending a foul

Build the program, and open a copy of the example game:

    stet build
    cp examples/final.game tmp/final.game
    tmp/main tmp/final.game

The console shows the game's status, and waits for a command. Here the scorer charges foul F3 to Lee,
which means that F6's two free throws weren't due, and so cancels them. A second amendment is refused.

    Period  Team   Fouls  In the bonus
    1       Hawks  5      no
    1       Owls   1      after F5 at 5:48
    2       Hawks  3      after F13 at 2:40
    2       Owls   4      no
    No free throw was wrongly awarded or missed.
    Type help for the commands. Tab completes a word.
    > charge F3 Lee
    F3 at P1 7:12: Novak (Hawks), personal -> Lee (Owls), personal
    Period  Team   Fouls   In the bonus
    1       Hawks  5 -> 4  no
    1       Owls   1 -> 2  after F5 at 5:48 -> after F6 at 4:10
    Free throws: 2 wrongly awarded, 0 wrongly missed
      F6  P1 4:10  wrongly awarded  Moss (Owls), scored  (new)
      F6  P1 4:10  wrongly awarded  Moss (Owls), scored  (new)
    Commit this amendment? [y/N] y
    Committed.
    > cancel F6
    F6 at P1 4:10: cancel 2 free throws
    No free throw was wrongly awarded or missed.
    No longer wrong:
      F6  P1 4:10  wrongly awarded  Moss (Owls), scored
      F6  P1 4:10  wrongly awarded  Moss (Owls), scored
    Score change: Hawks 0, Owls -2
    Commit this amendment? [y/N] y
    Committed.
    > charge F10 Diaz
    Refused. The amendment would contradict other events:
      Diaz (Hawks) fouls out at P2 3:57 (line 27), yet appears at P2 1:15 (line 29)
    > quit

Tab completes commands, fouls, players, kinds and outcomes, and Up recalls earlier lines.

## The commands

| Command | What it does |
|-|-|
| `charge FOUL PLAYER [KIND]` | It charges a foul to another player, of either team. |
| `kind FOUL KIND` | It changes what kind of foul it was. |
| `void FOUL`, `restore FOUL` | They say that it was never a foul, or that it was one after all. |
| `cancel FOUL` | It cancels all that foul's wrongly awarded free throws. |
| `reinstate FOUL` | It reinstates all its cancelled ones, even if they're then wrong again. |
| `shoot FOUL PLAYER made\|missed TIME` | It records one of its wrongly missed ones, which was shot late. |
| `delete FOUL` | It takes a foul that was typed by mistake out of the game and its file. |
| `status` | It shows the bonus, the wrong free throws and any contradictions. |
| `fouls [PERIOD]` | It lists the fouls, with the free throws due and shot. |
| `points` | It shows each team's points from wrongly awarded free throws, its cancelled points and the shots that it's owed. |
| `help`, `quit` | They list the commands, and leave the console. |

There are three kinds of *change*. Each shows a preview, and is saved to the game file only after a yes.
- An *amendment* is a `charge`, `kind`, `void` or `restore`. It never cancels or reinstates a free throw.
- A *remedy* is a `cancel`, `reinstate` or `shoot`. A late free throw goes at the end of the game's last
  period, with a TIME such as `1:15`. It's refused if its shooter's team fouled, if it has more time left
  than that period's last event, or if its shooter has fouled out.
- A *deletion* previews what voiding the foul would. The foul's line then goes from the file, and the
  other fouls keep their labels. A foul that has any free throw recorded, even a cancelled one, can't be
  deleted, but it can still be voided.

## The game file

A game is a text file that lists the teams, and then each period's events:

    # A line that starts with # is a comment. The limits are optional, and these are the defaults.
    home Hawks Diaz Okafor Novak
    away Owls Lee Kim Moss
    team-foul-limit 4
    player-foul-limit 5

    period 1
    9:41 foul F1 Diaz shooting2
    9:41 free-throw F1 Lee made
    9:41 free-throw F1 Lee missed
    9:41 free-throw F1 Lee made cancelled
    9:41 sub Novak for Diaz
    7:12 foul F2 Kim personal void
    0:03.4 play Moss anything else that shows a player on the court

A team, a player and a foul's label are one word each. Periods count up from 1, and times count down.
A free throw names the earlier foul that it was shot for.

## The rules

A team is in the bonus once its opponent has `team-foul-limit` fouls in the period. A player is out
at `player-foul-limit` fouls in the game. Every kind of foul but `bench` counts toward both.

| Kind | Free throws |
|-|-|
| `personal` | 2 if the fouled team is in the bonus, and otherwise none |
| `offensive`, `double` | none |
| `and-one`, `technical`, `bench` (a coach's technical; list the coach with the players) | 1 |
| `shooting2`, `flagrant` | 2 |
| `shooting3` | 3 |

The fouled team's first free throws stand, up to the number due, whichever of its players shot them.
All others are wrongly awarded, including any by the team that fouled. A free throw's point belongs to
its shooter's team. A cancelled one stays linked to its foul, but counts as never shot. It's never
listed as wrong, isn't in the `Shot` column, and fills none of the places due.

An amendment is refused if it would add a contradiction, of which there are two kinds:
- **A player appears after fouling out.** Appearing means a play, a free throw (even a cancelled one), a
  foul that counts or coming on. Going off counts too, if the clock has run since the last foul. A play
  in the same period and at the same time as that foul, such as an offensive foul's turnover, isn't an
  appearance, whichever line comes first.
- **A player fouls from the bench.** This is a foul, other than a technical, by a player who only comes
  on later in that period, or went off earlier in it. Only a substitution brings a player back, and a
  play or a free throw doesn't. So if a return wasn't recorded, add its `sub` line before you charge
  that player with a later foul.

## Rare cases and limits

**A period's start.** A player who fouls out at the buzzer may be replaced at the next period's start.
The file doesn't give a period's length, so a period is taken to start at its first event, if that has
one or more whole minutes left. A late substitution at exactly 2:00, with nothing recorded earlier in
the period, is therefore not seen as a contradiction.

**Comments and line breaks.** A comment needs a line of its own, so a word that's just `#` on a team's
line stops the game from loading. Names such as `#4` are players. Lines end in LF or CR LF. One with
words on both sides of another line break stops the game from loading too, even if it's a comment.
Those breaks are a carriage return, a vertical tab, a form feed, U+0085, U+2028 and U+2029.

**Two events on one line.** An event that's appended to a file with no last line ending joins that line,
as in `1:15 play Diaz jump shot1:00 foul F14 Lee personal`. So a game doesn't load if, after a play's
player, a word that ends in a time comes just before the word `foul`, `free-throw`, `sub` or `play`. An
innocent description like that, such as `layup on a 0:03 play`, needs rewording. Whatever else is joined
to a play or a comment isn't noticed, such as `period 2` after a play, or a foul after a comment.

**Other programs that write the file.** A commit replaces the game file with a new one, so that a crash
can't leave half a game. Consoles take turns, but an event that an editor or a feed adds during the
commit can be lost, with no warning. A program that holds the file open, as `feed >> game` does, goes on
writing to the old one, and all that it adds from then on is lost.

**A save that fails.** The console then reads the file again. If the change is there, as when the disk
fails at the last step, it says "Committed, but the disk reported an error, so a power cut could undo
it." That counts as a failed command, and later commands see the change. If the file can't be read
either, the console reports the error, so look at `status` or `fouls` before you enter the command again.

**Piped commands.** Commands can be piped in, with each answer on a line of its own. There y or yes
commits, and n, no, a blank line or the input's end is a no, in any case and with any spaces around it.
Any other line is quoted back, isn't run, and counts as a failed command.

**Redirected output.** When the output isn't the terminal, as with `| tee out` or `> file`, there's no
prompt, Tab or Up, and answers are read as from a pipe. The question follows its preview in the output,
so with `> file` neither is on the screen.

**Lost output.** If the output can't be written, as on a full disk, the console still runs every command,
and a yes still commits, though its preview and "Committed." are lost. When it ends, it says on standard
error that it couldn't write its output, and exits with 101. If the output is a pipe that has closed, as
after `| head`, it stops at its next write with no message, and exits with 141. What it had committed stays.

**Other exit codes.** The console exits with 2 if the game can't be loaded, and with 1 if a piped command
failed or was refused. Commands that are typed at a terminal never make it 1, wherever the output goes.

## What's proved, and what's only tested

These are proved for any game that loads, as it was read:
- The team fouls, the bonus and the free throws due are what you'd get by counting from scratch. What a
  foul costs depends only on that foul and the earlier fouls of its period.
- The list of wrong free throws has just those that were wrongly awarded or missed. Every free throw
  stays linked to the one foul that its line names.
- Both kinds of contradiction are always found, within the limit on a period's start, and nothing else
  is. An amendment is refused if, and only if, it would add one, and voiding a foul never does.
- An amendment or a remedy does what you typed, and nothing else in the game changes. A deletion is of
  the foul that you named.
- Only the game file is saved, and only after a yes. Just before that, it's checked to be as it was for
  the preview. A piped line that comes where an answer is due, and isn't one, makes the command fail.
- No line has words on both sides of a line break, and no play's description holds a whole event.

One rule is checked on every commit, and it's proved that no save skips the check. The new text is read
back, and has to give the game with just that change, or the console stops and leaves the file as it was.
That the right line was rewritten, and that a deletion keeps every link, rest on that check.

Reading the file, the keyboard and times is only tested, and so is that no command is ignored. So are all
the printed text, the points, the exit codes, failed saves, crashes and two consoles on one file. It's
also only tested that a deletion does what its preview showed and adds no contradiction, and that the
check above is right and always passes. The proofs don't rule out a panic, and they take Stet's libraries
as right. The tests compare generated sessions with a slow model of the rules, and run the built program
on a game of 100,000 fouls.
