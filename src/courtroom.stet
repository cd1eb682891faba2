// Plays a move, an undo or the Beadle's turn, and tells what is said in court and what comes of it.
import ./clerk
import ./hearing { Hearing }
import ./page { Page }
import ./record { Counsel, Ground, Record }
import ./refusal
import ./trial { Move }
import ./undo { Denial, Undo }
import ./verdict

const reactions_to_a_strike: List<Text> = [
  "The clerk rules a line through it. Marjorie honks, once, and is cautioned.",
  "The Beadle breaks his pencil.",
  "There is a murmur in the gallery. Marjorie looks at the gallery. It stops.",
  "Marjorie eats the page in question, which saves the clerk some trouble.",
  "The Beadle begins to say something, meets Marjorie's eye, and tucks in his ankles.",
]

const reactions_to_the_beadle: List<Text> = [
  "The Beadle permits himself a peppermint.",
  "The Beadle bows to the gallery. Marjorie makes a note of where his ankles are.",
]

table title(counsel: Counsel) -> Str {
  :advocate => "You"
  :beadle   => "The Beadle"
}

table complaint(ground: Ground) -> Str {
  :hearsay   => "hearsay"
  :guesswork => "pure guesswork"
  :blind     => "the word of a witness who could not see"
  :stale     => "stale news"
}

table why_denied(denial: Denial) -> Str {
  :already_spent       => "You have had your undo in this hearing. The clerk has only the one eraser, and Marjorie has eaten it."
  :nothing_to_undo     => "You have made no move yet. I cannot forget what I have not heard."
  :was_a_call          => "Your last move was a call. A witness who has been sworn cannot be unsworn."
  :put_a_statement_out => "Your last move put a statement out of the record, and what has left the record never comes back."
}

pub fn play(edit out: Page, edit hearing: Hearing, move: Move) {
  before = copy hearing.record
  outcome = hearing.play(move)
  if outcome is :refused(reason) {
    refusal.write(edit out, hearing, reason)
    return
  }

  write_move(edit out, hearing, hearing.record, move, :advocate)
  write_consequences(edit out, hearing, before, hearing.record)
}

pub fn take_back(edit out: Page, edit hearing: Hearing, edit undo: Undo) {
  claim if (old undo).is_allowed(old hearing) {
    old undo is :unused(_, kept) and hearing == kept and undo == :spent
  } else {
    hearing == old hearing and undo == old undo
  }

  before = copy hearing.record
  move = undo.take_back(edit hearing) catch denial {
    speak(edit out, "Dame Honoria", why_denied(denial))
    return
  }

  slip = match move {
    :ask(at) => "question about statement {at + 1}"
    :press(at) => "further question about statement {at + 1}"
    :object(at, _) => "objection to statement {at + 1}"
    :call(_) => panic("a call is never taken back")
  }

  speak(edit out, "Dame Honoria", "The {slip} is taken back. The court did not hear it.")
  out.paragraph("The clerk rubs it out, and the Beadle is sent up a ladder to put back the clock.")
  write_consequences(edit out, hearing, before, hearing.record)
}

pub fn hear_the_beadle(edit out: Page, edit hearing: Hearing) {
  var before = copy hearing.record
  turn = hearing.hear_the_beadle()
  if turn.is_empty() {
    speak(edit out, title(:beadle), "I have nothing to ask, ma'am, and nothing to object to.")
    return
  }

  out.paragraph("The Beadle rises, and hooks his thumbs in his waistcoat. You may not reply.")
  for made in turn {
    write_move(edit out, hearing, made.record, made.move, :beadle)
    write_consequences(edit out, hearing, before, made.record)
    before = made.record
  }

  out.paragraph("The Beadle sits down, by stages.")
}

// Tells of a move that was heard, given the record as that move left it.
fn write_move(edit out: Page, hearing: Hearing, record: Record, move: Move, counsel: Counsel) {
  match move {
    :call(_) => write_entrance(edit out, record)
    :ask(at) => {
      write_question(edit out, record, at, counsel, "How do you know that")
      write_answer(edit out, record, at, hearing.testimony[at].answer)
    }
    :press(at) => {
      follow_up = hearing.testimony[at].when_pressed else panic("only a sighting is pressed")
      write_question(edit out, record, at, counsel, "Where were you exactly, and when")
      write_answer(edit out, record, at, follow_up.answer)
    }
    :object(at, ground) => write_ruling(edit out, record, at, ground, counsel)
  }
}

fn speak(edit out: Page, speaker: Str, words: Str) {
  out.gap()
  out.item("  ", "{speaker}: \"{words}\"")
}

// The witness who has just been called has the last statement in the record.
fn write_entrance(edit out: Page, record: Record) {
  at = record.entries.size - 1
  statement = record.entries[at].statement
  speak(edit out, "You", "Call {statement.witness.title}!")
  out.paragraph(
    "{statement.witness.title} is fetched in and sworn. The clerk enters statement {at + 1}, on count {statement.count + 1}."
  )
  out.gap()
  clerk.write_entry(edit out, record, at)
}

fn write_question(edit out: Page, record: Record, at: Size, counsel: Counsel, question: Str) {
  // The player has just typed the number, unless it's the Beadle who asks.
  preface = if counsel == :beadle { "Statement {at + 1}. " } else { "" }
  witness = record.entries[at].statement.witness.title
  speak(edit out, title(counsel), "{preface}{question}, {witness}?")
}

fn write_answer(edit out: Page, record: Record, at: Size, answer: Str) {
  entry = record.entries[at]
  witness = entry.statement.witness.title
  speak(edit out, witness, answer)
  out.paragraph("The clerk notes that {witness} {clerk.source_note(record, entry)}.")
}

fn write_ruling(edit out: Page, record: Record, at: Size, ground: Ground, counsel: Counsel) {
  speak(edit out, title(counsel), "Objection! Statement {at + 1} is {complaint(ground)}.")
  if record.entries[at].strike is none {
    speak(edit out, "Dame Honoria", "Overruled. {why_overruled(record, at, ground)}")
    return
  }

  speak(edit out, "Dame Honoria", "Upheld. {why_upheld(record, at, ground)} Strike it out.")
  reactions = if counsel == :beadle { reactions_to_the_beadle } else { reactions_to_a_strike }
  strikes = record.entries.count(entry => entry.strike?.objector == counsel)
  out.paragraph(reactions[(strikes - 1) % reactions.size])
}

fn why_upheld(record: Record, at: Size, ground: Ground) -> Text {
  entry = record.entries[at]
  witness = entry.statement.witness.title
  match ground {
    :hearsay => "{witness} is only passing it on, and this court is not a sorting office."
    :guesswork => "{witness} has assumed it. If there is any assuming to be done, I shall do it."
    :stale => {
      day = entry.particulars?.other_day else panic("a stale sighting has another day")
      "{witness} saw that {day}. I am trying one day at a time."
    }
    :blind => {
      given = entry.particulars else panic("a blind witness has a place")
      informant = record.entries[record.find_obstacle(given) else panic("the place had no view")]
      obstacle = informant.particulars?.obstacle else panic("the informant named an obstacle")
      teller = informant.statement.witness.title
      admission = if teller == witness { "admits" } else { "{teller} has told us" }
      "{witness} was looking from {given.place}, and {admission} that {obstacle.reason}."
    }
  }
}

fn why_overruled(record: Record, at: Size, ground: Ground) -> Text {
  entry = record.entries[at]
  witness = entry.statement.witness.title
  basis =
    entry.basis else return "Nobody has asked {witness} how they know. I rule on what I have heard."
  match basis {
    :repeated(_) | :rumor(_) =>
      "{witness} was told it. There is a word for that, and you have not used it."
    :guessed => "{witness} saw nothing and was told nothing. There is a word for that, and you have not used it."
    :reasoned(earlier) =>
      "{witness} may reason from statement {earlier + 1} for as long as it stays in the record."
    :saw => match (ground, entry.particulars) {
      (:hearsay | :guesswork, _) => "{witness} claims to have seen it."
      (:blind | :stale, none) => "I have not heard where {witness} was, or when."
      (:blind, some(given)) => "I have heard nothing against the view from {given.place} that day."
      (:stale, some(_)) => "{witness} speaks of the very day in the charge."
    }
  }
}

// Says what has toppled since `before`, and gives each tally that has moved.
fn write_consequences(edit out: Page, hearing: Hearing, before: Record, after: Record) {
  for at, entry in after.entries[..before.entries.size] {
    if before.stands(at) and not after.stands(at) and entry.strike is none {
      earlier = entry.footing() else panic("only a statement with a footing topples")
      out.paragraph(
        "Down goes statement {at + 1}, which {entry.statement.witness.title} built on statement {earlier + 1}."
      )
    }
  }

  for count in 0..hearing.trial.counts.size {
    finding = verdict.weigh(after, count)
    if clerk.tally(count, finding) != clerk.tally(count, verdict.weigh(before, count)) {
      out.paragraph(clerk.tally_line(count, finding, clerk.should_warn(hearing)))
    }
  }
}
