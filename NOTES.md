# Notes

## Rules that must always hold
1. The goose is judged only on statements that are still in the record.
2. Witnesses who are shown to be repeating one person's account count as one source, and one source
   never convicts her.
3. An objection, mine or the Beadle's, is upheld exactly when its ground applies to what has been
   brought out in court.
4. When a statement is struck, whatever is shown to be built on it falls too, and nothing else does.
   What has left the record never comes back, even by `undo` after a wrong key that was upheld.
5. The court learns how a witness knows something only when the Beadle or I ask.
6. Every trial can be won in the time allowed, against the Beadle, and none is won by doing nothing.
7. A line that the court can't understand, or can't act on, costs me nothing.
8. What a waiting witness would say has no effect on any ruling, tally or verdict until I call them.
9. When the Beadle sits down, no ground applies to any statement still standing for the goose.
10. Once a move has been taken back, the hearing goes on exactly as if I had never made it, except
    that my `undo` is spent. Only `undo` itself and the hints may depend on that.
11. At most one move is taken back in a hearing, and an `undo` that's refused changes nothing.
12. If a hint doesn't say to start over, then doing as the hints say, `undo` included, clears her.
13. `next` alone never drops a hearing in which my minutes are used and no judgment has been given.

## Other rules
### Evidence
- An obstacle serves either side, whoever brought it out, even once its witness is struck.
- Someone who isn't in court is a source like any other, until all who repeat them are struck. Once
  called, they are one source with those repeaters, who don't fall with them.
- Someone who is a source on both sides of a count is counted once on each.
- A question that's asked twice is read back. An overruled objection may be made again, but one to a
  statement that's already out isn't heard.
- The judgment gives each struck statement's ground, and whose objection it was.

### Calling
- `witnesses` gives the count that each would speak to, but not how they know. The prompt offers it and
  `call` only while somebody is waiting. A called witness's statement takes the next unused number.
- `call` takes the one-word name or the whole one, as `witnesses` gives them, in capitals or not. Any
  other part of a name, such as "Tuck" for Wilf, is refused, and so is somebody who has been called.
  The reply then lists the one-word names of those who still wait, or says that nobody does.
- Witnesses wait only at Midsummer, where it's Wilf Tuck, and at Christmas, where there isn't time to
  call all four and ask everything. One of those can blind an accuser, and one won't survive the Beadle.
  One whom I need is safe from him unless I press a certain accuser, and a clue warns me of that.

### The Beadle
- He asks and presses in number order, skipping what's been answered, and then objects in number order.
  If two grounds apply, he gives the first in the help's list.
- Until his turn, every count's tally warns of him while any statement for her stands, on any count.

### Hints, undo and next
- Marjorie's plan, calls included, wins if it clears her in time and against the Beadle, in its usual
  order or with one move kept for last. She prefers the usual order, and then to keep back the latest
  move that will do. If it can't win from here, but would after an `undo` that would be granted, she
  says to type that, and nothing else. Whenever else it can't win, she says to start over.
- An `undo` names the move and any tally that has moved. One that's refused gives the first of these
  reasons that applies: the hearing is over (even if the slip itself brought tea), it's spent, I haven't
  moved, I called a witness, or a statement went out.
- Minutes that `undo` gave back aren't used, so they don't stop `next`. At Christmas, `next` and
  `next trial` always say that there are no more charges.

### Reading a line
- An objection's number and ground may come in either order. One that doesn't name just one ground is
  asked for the ground, and otherwise for its number if it doesn't give just one. With both and a stray
  word, it's asked for the ground. Each time, the example is an objection.
- `rest`, `again`, `next`, `next trial`, `undo` and `quit` can't be undone, so they have to be all that
  the line says, apart from punctuation, an opening "I" or a form such as "I rest my case". "Next
  statement", "undo 5" and "undo?" aren't understood. At the end of any other line, a question mark is
  punctuation, and a lone "?" is `help`.
- Quitting, or the end of the input, leaves without a judgment.
