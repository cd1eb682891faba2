# The Village Versus the Goose

This is a courtroom game for the terminal. Marjorie, a goose, is accused of chasing the baker, and you
are her advocate. Over four trials, you find out how each witness knows what they claim, and have the
right statements struck before the court rises for tea. The magistrate then writes a judgment from
whatever testimony is left.

Build it with `stet build`, start it with `tmp/main`, and type one command on each line. Nothing is
saved between runs. This example shows that two witnesses are only repeating Mrs Pell, and then that
she couldn't see:

    $ printf 'ask 3\nask 4\nask 2\npress 2\nobject 2 blind\n' | tmp/main | tail -n 14
      You: "Objection! Statement 2 is the word of a witness who could not see."

      Dame Honoria: "Upheld. Mrs Pell was looking from the post office window,
      and admits that the shutters were closed. Strike it out."

    The clerk rules a line through it. Marjorie honks, once, and is cautioned.

    Down goes statement 3, which Mr Tuck built on statement 2.

    Down goes statement 4, which Reverend Mole built on statement 3.

    Count 1: 3 sources against her, 0 for her. She would be convicted.

    [31 minutes until tea] ask, press, object, record, notes, hint, rest, help

## The law
A **count** is one thing that she is accused of. It is proved if the sources against her outnumber
those for her by two, and she is guilty if any count is proved.

A **source** is a person whose own account the court has. Each witness is one until a question shows
that they are repeating somebody, and all who repeat the same person are then one source.

An objection on one of four **grounds** strikes a statement, for her or against her, and topples
whatever is shown to be built on it. The court goes only by what has been brought out, so ask first.

| Ground | When it applies |
|-|-|
| `hearsay` | The witness was told it, whether or not the teller is in court. |
| `guesswork` | The witness only assumed it. |
| `blind` | An eyewitness has said where they were, and somebody has said that there was no view from there that day. Either may come out first. |
| `stale` | An eyewitness saw it on some other day. |

When you rest, or tea comes, the Beadle has one turn for the village. He questions everyone who still
speaks for the goose, and objects to them wherever a ground applies. It takes none of your time, and
you can't reply.

## Commands
| Command | What it does | Minutes |
|-|-|-|
| `ask N` | Asks how the witness knows statement N. | 1 |
| `press N` | Asks a witness who claims to have seen it where they were, and when. | 1 |
| `object N GROUND` | Asks to have the statement struck. | 5 |
| `call NAME` | Enters a waiting witness's statement for the goose, as in `call Fenn`. | 3 |
| `witnesses` | Lists who waits outside, and what they would say. | |
| `record`, `notes` | Reads back the statements, or the answers so far. | |
| `hint` | Consults the goose. | |
| `undo` | Takes back your last question or objection. | |
| `rest` | Ends the hearing. | |
| `again` | Starts this trial over, at any time. | |
| `next`, `next trial` | Goes on to the next trial. | |
| `help`, `quit` | Shows the rules, or leaves the game. | |

`o 2 b` is short for `object 2 blind`, and `a` and `p` work likewise. A move that's begun before tea is
heard in full.

You have one `undo` in each hearing. It gives back the minutes of the last move that took time, and the
court forgets that move. It can't take back a call, a move that put a statement out of the record, or
anything once the hearing is over.

`next` is refused while the court is sitting and any of your minutes are used. You can `rest` first, or
type `next trial` to leave the trial unfinished. Nothing leads back to an earlier trial.

Marjorie has one plan for each trial, and `hint` gives its next move. She tells you to `undo` if only
that would save her plan. She looks for no other, so when she says to start over, there may still be a
way to win.

## What is proved
These hold for any trial, in any order of play. The proofs take a script's facts as given, and stop
before the sentences are put on the page.

**The verdict.** A count's sources are exactly the people to whom its surviving statements trace back,
each counted once. It takes a lead of two to prove a count, so one source never convicts her, and the
clerk and the magistrate both go by that. She is found guilty exactly when a count is proved, and the
penalties chosen are those of the proved counts. Rewriting the statements that are out changes no count.

**The record.** An objection to a statement in the record is upheld exactly when its ground applies to
what has been brought out. A statement is out exactly when it was struck, or is known to be built on
one that's out, and it never comes back in that hearing. An answer or a strike is entered only when
you or the Beadle ask for it, and each answer is the script's.

**Calls.** Exactly those who are still outside can be called, and only a call adds a statement. Until
then, what they would say has no effect on your questions and objections.

**The clock.** A move is made once, and takes the minutes in the table, or all that are left. The court
never sits past tea. A line that isn't understood, is refused or only reads changes nothing, and that
includes `next` alone while a hearing is under way. A line that ends in a question mark is never read
as `rest`, `again`, `next`, `next trial`, `undo` or `quit`.

**The Beadle.** His turn comes once, ends, and takes none of your time. He questions and strikes only
statements that stand for the goose, and strikes only on a ground that applies. When he sits down,
each of hers that's left has been fully questioned, and no ground applies to it.

**Undo and hints.** `undo` is granted exactly when the rule above allows it. The hearing is then as it
was before that move, and every other line gets the reply that it would have had, except that a hint
no longer says to undo. Marjorie says to undo only if that would be granted, and says to rest exactly
when she would be cleared after the Beadle's turn.

## What is only tested
**Reading and replying.** Apart from the rule on question marks, reading a line as a command is only
tested. So are the wording and width of replies, and which trial `again` and `next` open.

**What is printed.** The judgment, the clerk's record, the news of each move and the order of the
Beadle's moves are compared with plain models on generated trials. Other tests check that nothing said
in court depends on an answer that wasn't asked for, or on a witness who was never called.

**The scripts.** Tests check that each trial is lost by doing nothing and can be won in time, that its
facts agree with its prose, and that its rulings and sources match an answer key. They also check that
Christmas can't be won without a call.

**The hints.** Tests check that obeying the hints clears her unless they say to start over. Whether a
hint leads on, says to undo or says to start over is compared with a plain model.

Making a move and taking the Beadle's turn are proved not to crash, short of running out of stack or
memory. The narration and the hints are not, and they stop the game if a fact that they need is missing.

## The code
`src/record.stet` and `src/verdict.stet` are the law, and `src/hearing.stet` runs a trial under it.
`src/session.stet` answers each line, and `src/session_claims.stet` says what is proved of that. Each
subject's tests are in the `.tests` file of that name. To check everything, run `stet prove --thorough`
and then `stet test --thorough --scripts`.

To add a trial, write a script like those in `src/trials/`, and list it in `src/docket.stet`. The build
checks that its testimony fits the charge, and is built only on earlier statements. Name its position
in `src/helpers.tests`, and add it to the answer keys in `src/docket.tests` and `src/session.tests`,
along with any seasonal clue. A few tests take Christmas to be the last trial.
