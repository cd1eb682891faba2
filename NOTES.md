# Notes

## Open questions about the spec
None.

## Rules that must always hold
1. The goose is judged only on statements that are still in the record.
2. Witnesses who are shown to be repeating one person's account count as one source, and one source
   never convicts her.
3. An objection, mine or the Beadle's, is upheld exactly when its ground applies to what has been
   brought out in court.
4. When a statement is struck, whatever is shown to be built on it falls too, and nothing else does.
   What has left the record never comes back, even by `undo` after a wrong key that was upheld.
5. The court learns how a witness knows something only when the Beadle or I ask.
6. Every trial can be won in the time allowed, against the Beadle, and none is won by doing nothing.
7. A line that the court can't understand, or can't act on, costs me nothing.
8. What a waiting witness would say has no effect on any ruling, tally or verdict until I call them.
9. When the Beadle sits down, no ground applies to any statement still standing for the goose.
10. Once a move has been taken back, the hearing goes on exactly as if I had never made it, except
    that my `undo` is spent. Only `undo` itself and the hints may depend on that.
11. At most one move is taken back in a hearing, and an `undo` that's refused changes nothing.
12. If a hint doesn't say to start over, then doing as the hints say, `undo` included, clears her.
13. `next` alone never drops a hearing in which my minutes are used and no judgment has been given.

## Other rules
- An obstacle still counts once the witness who mentioned it is struck. It serves either side,
  whoever brought it out.
- A called witness's statement takes the next unused number. They are one source with those who are
  shown to be repeating them, but those who had it from them outside court don't fall with them.
- `call` takes either name that `witnesses` gives, the one-word name or the whole one, in capitals or
  not. Any other part of a name, such as "Tuck" for Wilf, is refused, and so is somebody who has been
  called. The reply then lists the one-word names of those who still wait, or says that nobody does.
- `again` sends everyone back outside.
- `witnesses` gives the count that each would speak to and what they'd say, but not how they know.
- The Beadle's turn comes once, after `rest` or tea. It takes none of my time, and I can't reply.
- He asks and presses the goose's standing witnesses in number order, skipping what's been answered.
  Then he objects in number order, wherever a ground applies. If two do, he gives the first in the
  help's list. He never questions or objects to the village's statements.
- Until his turn, every count's tally warns of him while any statement for her stands, on any count.
- The judgment gives each struck statement's ground, and whose objection it was.
- Nobody waits at Lady Day or Michaelmas, and Wilf Tuck waits at Midsummer.
- Christmas can't be won without a call, and there isn't time to call all four and ask everything.
  One of them can blind an accuser, and one won't survive the Beadle. One whom I need is safe from
  him unless I press a certain accuser, and a clue warns me of that.
- Hearsay applies to anything that the witness was told, whether or not the teller is in court.
- Someone who isn't in court is a source like any other, until all who repeat them are struck.
- "Blind" needs both the witness's place and the obstacle to have come out, in either order. The
  obstacle has to be from the day that the witness speaks of.
- An objection that doesn't name just one ground is asked for the ground. Otherwise, if it doesn't give
  just one number, it's asked for that. Either way, the example is an objection.
- An overruled objection may be made again. One to a statement that's already out isn't heard.
- The prompt offers `witnesses` and `call` only while somebody is waiting.
- Testimony for the goose can be struck or toppled like any other.
- Someone who is a source on both sides of a count is counted once on each.
- Only a witness who has claimed to be an eyewitness can be pressed.
- A question that's asked twice is read back, and takes no time. Hints take none either.
- Marjorie's plan is one scripted defense, calls included. It wins if it clears her in time and
  against the Beadle, in its usual order or with one move kept for last. She prefers the usual order,
  and then to keep back the latest move that will do. She says that I can rest only if she would be
  cleared after his turn.
- She says to type `undo`, and suggests nothing else, exactly when her plan can't win from here, `undo`
  would be granted, and her plan would win after it. Whenever else it can't win, she says to start over.
- A move or a call that's begun before tea is heard in full. His turn and the judgment follow at once.
- `next trial` and `again` work at any time, whatever the verdict. Nothing is saved between runs.
- Minutes that `undo` gave back aren't used, so they don't stop `next`. At Christmas, `next` and
  `next trial` always say that there are no more charges.
- `undo` takes back the last move that took time, if that was a question or an objection and put no
  statement out. It never reaches past that move to an earlier one. It gives back the minutes, takes
  none itself, and names the move and any tally that has moved.
- A refused `undo` gives the first of these reasons that applies: the hearing is over (even if the
  slip itself brought tea), it's spent, I haven't moved, I called a witness, or a statement went out.
- `again` gives me a fresh `undo`, and so does going on to the next trial.
- `rest`, `again`, `next`, `next trial`, `undo` and `quit` can't be undone, so they have to be all that
  the line says, apart from punctuation, an opening "I" or a form such as "I rest my case". "Next
  statement" and "undo 5" aren't understood. Nor is any of the six with a question mark, as in "undo?".
- At the end of any other line, a question mark is punctuation, so "ask 2?" means `ask 2`. A lone "?"
  is `help`.
- Quitting, or the end of the input, leaves without a judgment.
