# Reviews

## 2027-01-07, after `delete` was added

One small bug, in what's shown. No wrong count, wrong list or panic was found, and no lost data beyond
what README.md warns of.

### Bug: with `| tee`, the preview and the reports are scrambled on the screen
- **Input.** At a terminal (tmux, 80 columns), with a copy of examples/final.game, run
  `tmp/main tmp/final.game | tee out` and type `charge F3 Lee`.
- **Right answer.** The preview in whole lines, as README.md shows it. SPEC.md asks for a program that
  prints whole lines, and NOTES.md gives `| tee file` as the way to see the preview while saving it.
- **What it did.** In 7 runs of 10, each line began in the column where the last one ended, so the
  table that the scorer has to approve had no columns. `status` and `delete` do the same. No word is
  lost, and `out` is right. With `2>&1 | tee out` the screen was right too, but with no prompt or Tab.

      F3 at P1 7:12: Novak (Hawks), personal -> Lee (Owls), personal
                                                                    Period  Team   Fou
      ls   In the bonus
                       1       Hawks  5 -> 4  no
                                                1       Owls   1 -> 2  after F5 at 5:4
      8 -> after F6 at 4:10

### For the owner to decide
Each was seen, and could hurt a scorer. README.md or NOTES.md names all but the last two.
1. **Events that another program adds can be lost, with no warning.** A feed that held the file open
   lost the foul that it wrote after a commit. One that reopened it for each line lost 105 of 749 lines,
   in a stress run of about 2,000 commits.
2. **Overtime starts with no team fouls,** though the limits are FIBA's, which carries the fourth
   period's on. A free throw that FIBA's bonus gives in period 5 is listed as wrongly awarded.
3. **A mistyped `shoot` can't be taken back in the console.** After `0:15` was typed for `1:15`,
   `cancel` failed, and a real event at 1:00 that was added next stopped the game from loading. `shoot`
   also accepts a player whom the substitutions put on the bench.
4. **A foul that has a free throw can't be deleted,** though the ticket makes no exception. This is
   NOTES.md's open question. Failing is what keeps SPEC.md's rule on links.
5. **A late substitution on a whole minute can pass.** If period 2's first event is `2:00 sub b for a`,
   a can be given a last foul at the end of period 1. `delete` can bring this about: taking out the only
   earlier event, a foul at 9:30, removed that contradiction from `status`, and the preview didn't say so.
6. **A slip can't always be undone.** If `void F1` removes a contradiction, `restore F1` is refused.
7. **With `> file`, the question is asked with no preview on the screen,** and a yes commits.
8. **A remark can become a player.** After `home H a b #starters`, a foul can be charged to `#starters`.
9. **Only a carriage return is caught as a stray line break.** A foul that follows a `play` and a
   Unicode line separator (U+2028), U+0085, a vertical tab or a form feed is read as part of that play.
   The game loads without it, and with no warning.
10. **A foul that's typed twice with the same label** stops the game from loading, with a clear message,
    so `delete` can't take out the second.

### What was tried
- 17,410 random commands of every kind that changes a game, against a separate model written for this
  review. The games had ties, buzzers, low limits, names such as `void`, `for` and `#4`, a byte-order
  mark, and mixed spacing and line endings. The refusals, exit codes, saved files, team fouls, wrong free
  throws, number of contradictions and points all agreed.
- The file cut short at every byte, doubled, empty, in Latin-1 or UTF-16, behind a symbolic or hard
  link, read from a pipe, and too large to save. The program piped into itself and into its own file.
- Four consoles deleting different fouls at once, 100 times. A foul went just when its console said so.
- At a terminal: Tab, Up, Ctrl-C, typing ahead, pasting, a command typed at the question, and redirects.
- Games of 200,000 fouls, in one period and in 200,000. Five commands took under 8 s in all.
