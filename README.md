# The Village Versus the Goose

Marjorie is accused of chasing the baker, and you are her advocate. Over three trials, find out how
each witness knows what they claim, and have the right statements struck before the court rises for
tea. The magistrate then writes a judgment from whatever testimony is left.

    stet build
    tmp/main

## Playing
Type one command on each line. This opening brings down three witnesses with one objection:

    ask 3
    ask 4
    ask 2
    press 2
    object 2 blind

| Command | What it does | Minutes |
|-|-|-|
| `ask N` | asks how the witness knows statement N | 1 |
| `press N` | asks an eyewitness where they were, and when | 1 |
| `object N GROUND` | tries to have it struck as `hearsay`, `guesswork`, `blind` (they had no view) or `stale` (it was another day) | 5 |
| `record`, `notes` | reads back the statements, or the answers so far | |
| `hint` | consults the goose | |
| `rest` | ends the hearing, for the judgment | |
| `again`, `next`, `help`, `quit` | | |

`o 2 b` is short for `object 2 blind`, and `a` and `p` work likewise. A count is proved if the
sources against her outnumber those for her by two. The court knows only what you have brought out,
so repeaters count as one source, and statements topple, only once you have asked about them.

## What's proved
These hold for any trial, in any order of play:
- A count's sources are exactly the people to whom its surviving statements trace back, each counted
  once. It takes a lead of two to prove a count, so one person's account never convicts her.
- An objection to a statement in the record is upheld exactly when its ground applies to what has
  been brought out. An overruled one leaves the record as it was.
- A statement is out exactly when it was struck, or is known to be built on one that's out. It never
  comes back during that hearing.
- The record gains an answer only by the question that asks for it, and only an upheld objection
  strikes anything. A move that's refused changes nothing, not even the clock.

## What's only tested
- Reading commands, and all the wording: that the written judgment quotes what survives, omits what
  doesn't and passes the right sentence, and that no answer is printed before it's asked for.
- The three trials: each is lost by doing nothing, and can be won in time, even after asking every
  question. Every ruling on a fully questioned statement matches an answer key.

## The code
`src/record.stet` and `src/verdict.stet` are the law, and `src/hearing.stet` runs a trial under it.
To add a trial, write a script like those in `src/trials/`, and list it in `src/docket.stet`.
