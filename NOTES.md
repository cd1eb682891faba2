# Notes

## Open questions about the spec
- **Do repeaters count as one source before anyone has shown that they are repeating?** Here they
  don't. The magistrate knows only what has been brought out in court, so a witness who hasn't been
  asked is taken to speak from their own knowledge. Toppling works the same way. Otherwise the
  judgment would rest on facts that aren't in the record, and questioning would matter much less.
  It cuts both ways. On Lady Day, Mrs Pell can be struck and the goose convicted on two unasked
  witnesses who repeat her. At Michaelmas, Posy's alibi outlives the hearsay under it if she isn't
  asked, and can win the trial. The alternative is for the judgment to go by the script.
- **Is a witness who only reasons from another's statement a second source?** Here they are, since
  they add an opinion of their own, and the spec merges only those who repeat. So at Michaelmas,
  `ask 1` to `ask 4` and `rest` proves count 1 on Jem Dray's story and the Colonel's deduction from
  it. The alternative is to merge them too, and then that count would be won without an objection.
- **May the advocate's time be limited?** The spec is silent. Without a limit, it would cost nothing
  to try every ground on every accuser, so the court rises for tea. The limit ends the hearing, and
  never turns down an objection that has been made.
- **Does an obstacle still count once the witness who mentioned it is struck?** Here it does, since
  an objection goes by all that has been brought out. So a witness who was struck as blind could help
  to strike another. None of the three trials allows it, and a test keeps it so. The alternative is
  to count only obstacles that are in the record, and then the order of objections would matter.

## Rules that must always hold
1. The goose is judged only on statements that are still in the record.
2. Witnesses who are shown to be repeating one person's account count as one source, and one source
   never convicts her.
3. My objection is upheld exactly when its ground applies to what has been brought out in court.
4. When a statement is struck, whatever is shown to be built on it falls too, and nothing else does.
   What has left the record never comes back.
5. The court learns how a witness knows something only when I ask.
6. Every trial can be won in the time allowed, and none is won by doing nothing.
7. A line that the court can't understand, or can't act on, costs me nothing.

## Other rules
- Hearsay applies to anything that the witness was told, whether or not the teller is in court.
- Someone who isn't in court is a source like any other, until all who repeat them are struck.
- "Blind" needs both the witness's place and the obstacle to have come out, in either order. The
  obstacle has to be from the day that the witness speaks of.
- An overruled objection may be made again. One to a statement that's already out isn't heard.
- Testimony for the goose can be struck or toppled like any other.
- Someone who is a source on both sides of a count is counted once on each.
- Only a witness who has claimed to be an eyewitness can be pressed.
- A question that's asked twice is read back, and takes no time. Hints take none either.
- Hints follow one scripted defense. Once that can't clear her before tea, every hint says so, though
  there may still be another way to win.
- A move that's begun before tea is heard in full, and judgment follows at once.
- `next` and `again` work at any time, whatever the verdict. Nothing is saved between runs.
- `rest`, `again`, `next` and `quit` can't be undone, so they have to be all that the line says, apart
  from a form such as "I rest my case". "Next statement" isn't understood.
- Quitting, or the end of the input, leaves without a judgment.
