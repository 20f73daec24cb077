# Reviews

## 2027-01-07, after `delete` was added

One small bug, in what's shown. No wrong count, wrong list or panic was found, and no lost data beyond
what README.md warns of.

### Bug: with `| tee`, the preview and the reports are scrambled on the screen
- **Input.** At a terminal (tmux, 80 columns), with a copy of examples/final.game, run
  `tmp/main tmp/final.game | tee out` and type `charge F3 Lee`.
- **Right answer.** The preview in whole lines, as README.md shows it. SPEC.md asks for a program that
  prints whole lines, and NOTES.md gives `| tee file` as the way to see the preview while saving it.
- **What it did.** In 7 runs of 10, each line began in the column where the last one ended, so the
  table that the scorer has to approve had no columns. `status` and `delete` do the same. No word is
  lost, and `out` is right. With `2>&1 | tee out` the screen was right too, but with no prompt or Tab.

      F3 at P1 7:12: Novak (Hawks), personal -> Lee (Owls), personal
                                                                    Period  Team   Fou
      ls   In the bonus
                       1       Hawks  5 -> 4  no
                                                1       Owls   1 -> 2  after F5 at 5:4
      8 -> after F6 at 4:10

### For the owner to decide
Each was seen, and could hurt a scorer. README.md or NOTES.md names all but the last two.
1. **Events that another program adds can be lost, with no warning.** A feed that held the file open
   lost the foul that it wrote after a commit. One that reopened it for each line lost 105 of 749 lines,
   in a stress run of about 2,000 commits.
2. **Overtime starts with no team fouls,** though the limits are FIBA's, which carries the fourth
   period's on. A free throw that FIBA's bonus gives in period 5 is listed as wrongly awarded.
3. **A mistyped `shoot` can't be taken back in the console.** After `0:15` was typed for `1:15`,
   `cancel` failed, and a real event at 1:00 that was added next stopped the game from loading. `shoot`
   also accepts a player whom the substitutions put on the bench.
4. **A foul that has a free throw can't be deleted,** though the ticket makes no exception. This is
   NOTES.md's open question. Failing is what keeps SPEC.md's rule on links.
5. **A late substitution on a whole minute can pass.** If period 2's first event is `2:00 sub b for a`,
   a can be given a last foul at the end of period 1. `delete` can bring this about: taking out the only
   earlier event, a foul at 9:30, removed that contradiction from `status`, and the preview didn't say so.
6. **A slip can't always be undone.** If `void F1` removes a contradiction, `restore F1` is refused.
7. **With `> file`, the question is asked with no preview on the screen,** and a yes commits.
8. **A remark can become a player.** After `home H a b #starters`, a foul can be charged to `#starters`.
9. **Only a carriage return is caught as a stray line break.** A foul that follows a `play` and a
   Unicode line separator (U+2028), U+0085, a vertical tab or a form feed is read as part of that play.
   The game loads without it, and with no warning.
10. **A foul that's typed twice with the same label** stops the game from loading, with a clear message,
    so `delete` can't take out the second.

### What was tried
- 17,410 random commands of every kind that changes a game, against a separate model written for this
  review. The games had ties, buzzers, low limits, names such as `void`, `for` and `#4`, a byte-order
  mark, and mixed spacing and line endings. The refusals, exit codes, saved files, team fouls, wrong free
  throws, number of contradictions and points all agreed.
- The file cut short at every byte, doubled, empty, in Latin-1 or UTF-16, behind a symbolic or hard
  link, read from a pipe, and too large to save. The program piped into itself and into its own file.
- Four consoles deleting different fouls at once, 100 times. A foul went just when its console said so.
- At a terminal: Tab, Up, Ctrl-C, typing ahead, pasting, a command typed at the question, and redirects.
- Games of 200,000 fouls, in one period and in 200,000. Five commands took under 8 s in all.

## 2027-01-07, a second look, where the review above didn't

No new bug was found. The code hasn't changed since that review, so its bug and its list still stand.

### For the owner to decide
Each was seen. The numbers go on from the list above.

11. **A foul that's joined to a play's line vanishes, with no warning.** Take the last line feed off
    examples/final.game, as some editors do, and run `echo '1:00 foul F14 Lee personal' >> game`. The
    line becomes `1:15 play Diaz jump shot1:00 foul F14 Lee personal`, which is a valid play. The Owls
    then have 4 fouls and not 5, and the two free throws that the Hawks are owed aren't listed.
12. **A flagrant foul always costs two free throws,** as README.md says, though FIBA gives three on a
    missed three-point shot, and one on a basket. After `kind F1 flagrant` on a `shooting3`, the third
    free throw is listed as wrongly awarded, and `cancel F1` takes its point away.
13. **A play doesn't show that a player is back on the court.** With `6:00 sub b for a`, `5:00 play a`
    and no record of a's return, `status` shows no contradiction. Yet charging a foul at 4:00 to a is
    refused, because a "went off at P1 6:00". README.md says that a play shows a player on the court.
14. **A piped command can be taken as an answer.** With `void F1` and `void F3` on two lines and no `y`,
    the second is read as a no, as NOTES.md says. It's never run or mentioned, and the exit code is 0.
15. **A change can be saved though the console reports a failure.** When the disk failed at a save's last
    step (the folder's sync), `shoot` said `Error: … the system reported an error`, but the free throw
    was in the file. Typing it again recorded the foul's second one. That preview did say that the file
    had changed, and named shot 2. With piped commands and `> /dev/full`, `void F1` and `y` were saved,
    and the exit code was 101, which README.md doesn't list.
16. **A name with an invisible mark can't be typed as it's shown.** If the file has `Tran` followed by
    U+200E, as text pasted from the web can, `charge F13 Tran` says that neither team has that player.
17. **Tab doesn't offer a foul that was just added to the file** until another command has loaded it.
18. **With `TERM=dumb`, Ctrl-C at the question ends the console.** Nothing is saved. There's no prompt
    or Tab either, though the greeting says that Tab completes a word.

### What was tried
- The words of what's printed, which aren't proved: 50,000 commands in 2,000 random sessions, against a
  new model. Every line of `status`, `fouls`, the previews and the refusals agreed, apart from spacing,
  which wasn't compared. That takes in the marks of what's new, who fouls out, the change in the score,
  and the contradictions' order and line numbers. The file was replaced by another game 3,885 times,
  between commands or during the question, and was right after every command. None of 2,076 proposed
  deletions added a contradiction.
- 950 runs of `void` and `delete` with an I/O error, a full disk, SIGKILL, SIGINT or SIGHUP at one of the
  system calls that load and save. The file was always the old game or the new one, and the new one
  whenever "Committed." was printed. A hidden file that was left behind went at the next commit.
- The file's owner, group, read and write permissions and extended attributes, which a commit keeps. File
  names of 255 bytes, with a leading dash, or not in UTF-8. Closed input and output, and junk as commands.
- At a terminal: Tab on Greek, Chinese, German and Turkish names and on 100,000 labels, Ctrl-R, resizing,
  and Ctrl-Z with an edit of the file during the question. Four signals and a closed terminal, at the
  prompt and at the question, each ended the console at once and saved nothing.
- 200,000 substitutions of one player, a refusal of 100,000 lines, a line of 10 MB, a name with 200,000
  accents, and 4,000 commits in a row. Each took under 3 s.
