# Reviews

## 2027-01-09, at ac94117 (a second look at the same code)
**No bug was found.** Commas separate lines of input.

### For the owner to decide
Both follow NOTES.md, and both can cost a player a hearing. The earlier review's two are still open.

1. **A hint says to start over when `undo` would save her, and doing as it says loses that chance.** At
   Christmas, after `a 8, p 8`, `hint` points to statement 1 and adds "Find another way, or type again
   to start over." The only other way is `undo`, which no hint mentions. Type `undo` at once, and her
   plan ends in NOT GUILTY. Take her advice with `a 1`, and `undo` now takes back that question, so
   the trial can't be won. In the ticket's case 6, she likewise suggests starting over after 17 moves,
   when `undo, rest` wins. The ticket invites a hint "to look at the damage first". Should she
   suggest `undo` when it would help?
2. **`next` drops a hearing at once, and nothing leads back to an earlier trial.** At Lady Day, type
   `a 3, a 4, a 2, p 2, o 2 b`, and then `next`, as a player might who means the next witness.
   Midsummer opens with no judgment and no question asked. `undo` says "You have made no move yet", and
   `again` restarts Midsummer. Likewise `rest, next, next` skips Midsummer until the game is started
   afresh. Should `next` ask first while the court is sitting?

### What was tried
- All of Lady Day: every question and objection from each of its 5,637 positions, 202,932 in all, with
  `undo` after each that was heard before tea, and `rest` from each position after the first. The
  clock, rulings, tallies and verdicts matched a separate model. Each `undo` restored the record, the
  notes and the clock, or was rightly refused and changed none of them.
- 25,696 hearings over the four trials, begun at random and finished by obeying the hints. Every
  hinted move was heard, every hinted objection was upheld, and the hints warned exactly when she went
  on to lose. Each judgment quoted just the statements that `record` then showed as standing, named
  just the others as out, and agreed with the clerk on each count. No line was over 76 columns.
- Reading each different reason for an upheld objection, toppling, note of a secondhand source and
  sentence that those hearings printed, against the scripts.
- A real terminal: erasing, an arrow key, pasted lines, Ctrl-D on an empty line and within one, Ctrl-C,
  stopping and resuming, the resize signal, and hanging up.
- A pause of 400 seconds in the middle of a word, non-blocking pipes with a slow reader, closed input,
  a stray argument and a byte order mark.
- Near misses, such as `do not rest`, `the rest`, `o hearsay 2`, `o 2 hearsay blind` and `ask 2 3`. All
  were refused at no cost.
- 300,000 lines of moves, hints and retrials at Christmas took about 3 seconds, in under 14 MB.

## 2027-01-09, at 12b6e50 (after `undo`)
**No bug was found.** Commas separate lines of input.

### For the owner to decide
Both are deliberate, and are in NOTES.md. Both can cost a player a trial.

1. **`undo` can't take back a wrong key that happens to be upheld.** At Michaelmas, type `a 1, a 2`,
   and then `o 1 h` for `o 2 h`. It's upheld, and `undo` is refused: "what has left the record never
   comes back". The goose's alibi is built on statement 1, so count 3 can no longer be won, with 28
   minutes left and the `undo` unused. Only `again` helps, which is the ticket's complaint. The ticket
   offers `undo` for any question or objection, but rule 4 forbids this one. A question that topples a
   statement is refused likewise, as in `a 2, p 2, o 2 b, a 3, undo` at Lady Day. Should `undo` be an
   exception to rule 4? This is the open question in NOTES.md.
2. **A hint can suggest starting over when the trial can still be won.** At Midsummer, after
   `o 1 h, o 1 h`, `hint` says "her plan can no longer save her. Find another way, or type again to
   start over." Yet her own plan wins, with just its last two moves swapped: `a 2, a 3, a 4, p 2, a 8,
   p 8, o 2 b, a 5, p 5, o 5 s, a 6, a 7, a 9, call wilf, o 6 h` ends in NOT GUILTY. Should she look
   for another way before she says so?

### What was tried
- 480,000 lines of random play over the four trials, against a separately written model of the rules.
  The clock, rulings, tallies, notes, `undo`, advice to rest, the Beadle's strikes, the statements
  quoted in the judgment and the verdicts all agreed.
- Every question, objection and call, slipped in at every point of each trial's winning defense. Each
  verdict matched the model. Wherever `undo` was granted, the rest of the game was word for word what
  it is without the move that was taken back.
- `undo` twice, after a call, after reading, after `again` and `next`, and after `rest` or tea.
- Odd lines: punctuation, huge and negative numbers, other scripts' digits, control characters, CRLF
  and no last newline. A line of five million words, and 100,000 lines of moves, hints and retrials,
  each took under a second.
- The game piped into itself, a folder as its input, and a full device as its output.
- Reading each script's prose against its facts.

Three small things cost the player no time, and aren't counted as bugs:
- `undo?` and `ask 2?` aren't understood, though `undo!` is, and NOTES.md allows "punctuation".
- At Midsummer, `call Tuck` gets "Nobody of that name is waiting outside", while Wilf Tuck is.
- After the judgment, `witnesses` still says to type `call`, which is then refused.
