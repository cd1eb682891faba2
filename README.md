# The Village Versus the Goose

Marjorie is accused of chasing the baker, and you are her advocate. Over four trials, find out how
each witness knows what they claim, call witnesses of your own, and have the right statements struck
before the court rises for tea. The Beadle then has his turn at those who speak for her, and the
magistrate writes a judgment from whatever testimony is left.

    stet build
    tmp/main

## Playing
Type one command on each line. This opening brings down three witnesses with one objection:

    ask 3
    ask 4
    ask 2
    press 2
    object 2 blind

| Command | What it does | Minutes |
|-|-|-|
| `ask N` | asks how the witness knows statement N | 1 |
| `press N` | asks an eyewitness where they were, and when | 1 |
| `object N GROUND` | tries to have it struck as `hearsay`, `guesswork`, `blind` (they had no view) or `stale` (it was another day) | 5 |
| `witnesses` | lists who waits outside, and what they'd say | |
| `call NAME` | enters their statement for the goose, as in `call Fenn` or `call Dr Fenn` | 3 |
| `record`, `notes` | reads back the statements, or the answers so far | |
| `hint` | consults the goose | |
| `undo` | takes back your last question or objection, once in each hearing | |
| `rest` | ends the hearing, for the Beadle's turn and the judgment | |
| `again` | starts this trial over | |
| `next` | goes on to the next trial, unless this one is under way | |
| `next trial` | goes on at any time, leaving this one unfinished | |
| `help`, `quit` | | |

`o 2 b` is short for `object 2 blind`, and `a` and `p` work likewise. The ground may come first, as
in `object blind 2`. A line may end in a question mark, except for `rest`, `again`, `next`,
`next trial`, `undo` and `quit`, which can't be undone.

A count is proved if the sources against her outnumber those for her by two. The court knows only what
has been brought out, so repeaters count as one source, and statements topple, only once somebody has
asked about them.

`undo` gives you back the minutes of your last move, and the court forgets it. Only a move that took
time counts, so you can read or take a hint first. It can't take back a call, or anything once the
hearing is over. Nor can it take back an upheld objection, or a question that toppled a statement,
since what has left the record never comes back. If it's refused, it's still yours. Each new hearing
gives you a fresh one.

While the court is sitting and any of your minutes are used, `next` is refused, at no cost. You can
`rest`, or type `next trial`, and nothing else on that line, to leave the trial unfinished. Nothing
leads back to an earlier trial, and none follows Christmas.

Marjorie has one plan for each trial, and `hint` gives its next move. A move that's begun before tea is
heard in full, so when time is short she may keep one of her moves for last. If her plan can't win
from here, but would after `undo`, she tells you to type that. She looks for no other plan, so when she
says to start over, there may still be a way to win.

When you rest, or tea comes, the Beadle asks and presses everyone who still speaks for the goose, and
objects wherever a ground applies. He can use any obstacle that you have brought out, and you can't
reply.

## What's proved
These hold for any trial, in any order of play:
- A count's sources are exactly the people to whom its surviving statements trace back, each counted
  once. It takes a lead of two to prove a count, so one source never convicts her. A witness who
  reasons from another's statement is a source of their own, and so is one who hasn't been asked.
- Statements that are out carry no weight. Whoever made them and whatever they said, each count is
  decided the same way. An obstacle that a struck witness mentioned can still be a ground, though.
- An objection to a statement in the record, whoever makes it, is upheld exactly when its ground
  applies to what has been brought out. An overruled one leaves the record as it was. A witness to
  the day of the charge is never struck for an obstacle that was seen on another day.
- A statement is out exactly when it was struck, or is known to be built on one that's out. It never
  comes back during that hearing, even by `undo`.
- Asking enters how the script says that witness knows, and pressing an eyewitness enters their own
  place, day and obstacle. No move changes the script.
- Only a call adds a statement. It's that witness's own, and takes the next number. Exactly those who
  are still outside can be called. Until they are, what they would say has no effect on your
  questions, your objections or the record that those leave.
- The Beadle's turn comes to an end, and takes none of your time. He touches only statements that
  stand for the goose, and strikes one only on a ground that applies. When he sits down, each of hers
  that's left has been asked about, and pressed if it's a sighting, and no ground applies to it.
- A witness answers only when you or the Beadle ask. A statement is struck only when one of you
  objects, and the record says which. Only `again`, `next`, `next trial` and `undo` can remove an
  answer, and only the first three can remove a strike.
- `next` alone changes nothing while the court is sitting and any of your minutes are used.
- `undo` is granted exactly when the court is sitting, it isn't spent, and the last move that took
  time was a question or an objection that put no statement out. The hearing, clock and all, is then
  as it was before that move, and every line but `undo` gets the reply that it would have had, except
  that a hint no longer says to undo.
- Once `undo` is spent, only an `again`, `next` or `next trial` that's granted renews it. An `undo`
  that's refused changes nothing.
- A move that you type is made just once, and ends the hearing only if it uses up your time. Then, or
  when you `rest`, the Beadle has his one turn, and the record stays as he leaves it.
- Marjorie says that you can rest exactly when she would be cleared after his turn. She says to undo
  only if that would be granted.
- A line whose last character is a question mark is never read as `rest`, `again`, `next`,
  `next trial`, `undo` or `quit`.
- A move that's heard takes the minutes in the table above, or all that are left, and the court never
  sits past teatime. A line that isn't understood, a move that's refused and a command that only
  reads change nothing, not even the clock.
- The judgment calls a count PROVED if the village has its lead of two, and otherwise DISMISSED. The
  clerk's tally goes by the same rule. She is found GUILTY if any count is proved, and otherwise NOT
  GUILTY. The penalties chosen are exactly those of the proved counts.

## What's only tested
Apart from that rule on question marks, the proofs begin once a line has been read as a command. They
take a script's facts as given, and stop before the sentences are put on the page. These are only
tested:
- Reading commands, and that no stray phrase is taken for one that ends or abandons a hearing.
- That `again`, `next` and `next trial` open the right trial, with a full clock and nothing asked or
  struck.
- Putting the judgment and the clerk's record together: that each survivor is quoted once, under its
  own count and side, that nothing else is quoted, and that each count gets its own tally, conclusion
  and penalty. These, and what's announced after each move, are compared with a plain model on
  generated trials.
- What the court says to `undo` itself: the move that it names, the tallies and the reason for a
  refusal.
- The order of the Beadle's moves, which is compared with a plain model too, and that each tally
  carries his warning when it should.
- That the Beadle's turn, and all that's printed of the hearing and the judgment, are the same
  whatever those who were never called would say. The list that `witnesses` gives, and the names
  that follow a refused call.
- That nothing said in court depends on an answer that hasn't been asked for. Hints are the
  exception, since the goose knows the script.
- That each script's facts agree with its prose: whom a witness names, and their place and day. A
  waiting witness whom anybody repeats is a sound eyewitness, and so one source with them.
- The four trials: each is lost by doing nothing, and can be won in time against the Beadle, the
  first three even after asking every question. Once everything has been asked, each ruling on an
  opening statement and each count's sources match an answer key.
- That Christmas can't be won without a call, or after the one question too many, and what becomes of
  each of its waiting witnesses.
- That doing as the hints say, `undo` included, clears her exactly when they don't say to start over.
  Whether a hint leads on, says to undo or says to start over is compared with a plain model, which
  tries each order of her plan.
- The rest of the wording and of the hints, and the width of lines.

## What's checked as it runs
- Testimony has to bear on a count of the charge, be built only on an earlier statement, and have a
  follow-up exactly if it's a sighting. A waiting witness has to speak for the goose. The scripts are
  put together, and so checked, during the build.
- Applying a move or the Beadle's turn to the record is proved not to crash, short of running out of
  stack or memory. The narration and the hints aren't, and stop the game if they find that a fact
  they need is missing.

## The code
`src/record.stet` and `src/verdict.stet` are the law, and `src/hearing.stet` runs a trial under it.
`src/beadle.stet` chooses the Beadle's moves, and `src/undo.stet` takes back one of yours.
`src/invented.tests` has the generated trials and the plain model.

To add a trial, write a script like those in `src/trials/`, and list it in `src/docket.stet`. Then add
it to the answer keys in `src/docket.tests` and `src/session.tests`, along with any seasonal clue.
