// The rules and the commands, as the player is told them.
import ./hearing { call_minutes, objection_minutes, question_minutes }
import ./page { Page }
import ./record { Ground }

pub fn write(edit out: Page) {
  out.paragraph("""
    You speak for the goose. Find out how each witness knows what they claim, and have the worst
    of it struck out before the court rises for tea.
    """)
  out.paragraph("""
    A count is proved if the sources against her outnumber those for her by two. Witnesses who are
    shown to be repeating one person are one source. When a statement is struck, all that is shown
    to be built on it falls too. The magistrate knows only what has been brought out.
    """)
  out.paragraph("""
    You may call anyone who is waiting outside, and their statement is then like any other. When
    you rest, or tea comes, the Beadle has his turn. He asks and presses those who speak for the
    goose, and objects to them wherever a ground applies, using what either of you has brought out.
    He leaves the village's witnesses alone. It takes none of your time, and you can't reply.
    """)
  out.paragraph("""
    Once in each hearing, you may undo your last move, if it was a question or an objection. You get
    its minutes back, and the court forgets it. Only a move that took time counts, so you can read
    first. It's too late if that move put a statement out of the record, or the hearing is over.
    """)

  out.gap()
  question = question_minutes.with_noun("minute")
  out.item("  ask 2             ", "how does the witness know statement 2? ({question})")
  out.item("  press 2           ", "where was that eyewitness, and when? ({question})")
  out.item("  object 2 hearsay  ", "have it struck ({objection_minutes} minutes, upheld or not)")
  out.item("  witnesses         ", "see who waits outside to speak for her")
  out.item("  call NAME         ", "have their statement entered ({call_minutes} minutes)")
  out.item("  record, notes     ", "read the statements, or the answers so far")
  out.item("  hint              ", "consult your client")
  out.item("  undo              ", "take back your last question or objection (once)")
  out.item("  rest              ", "stop there, and hear the Beadle and the judgment")
  out.item("  again             ", "start this trial over")
  out.item(
    "  next              ",
    "go on to the next trial, unless you have used minutes in this one and it's yet to be judged",
  )
  out.item("  next trial        ", "go on at any time, leaving this one unfinished")
  out.item("  help, quit        ", "read this again, or leave")

  out.paragraph("The grounds for an objection:")
  for ground in Ground.all { out.item("  {ground.name.pad_end(11)}", ground.meaning) }
  out.paragraph(
    "Reasoning from another statement is open to none of them. Go for what it rests on."
  )
}
