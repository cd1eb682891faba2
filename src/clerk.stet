// What the clerk reads back: the state of the record, who is waiting, and the answers given so far.
import ./beadle
import ./hearing { Hearing }
import ./page { Page }
import ./record { Entry, Record, Statement }
import ./verdict { Finding }

pub fn write_record(edit out: Page, hearing: Hearing) {
  for position, count in hearing.trial.counts {
    out.paragraph("COUNT {position + 1}: that {count.allegation}.")
    out.gap()
    for at, entry in hearing.record.entries {
      if entry.statement.count == position { write_entry(edit out, hearing.record, at) }
    }

    out.paragraph(
      tally_line(position, verdict.weigh(hearing.record, position), should_warn(hearing))
    )
  }
}

pub fn write_entry(edit out: Page, record: Record, at: Size) {
  out.item(label(at), summary(record, at))
}

// This doesn't ask whether the Beadle will find anything, since a warning would then give it away.
pub fn should_warn(hearing: Hearing) -> Bool {
  claim result
    == (not hearing.has_beadle_spoken and any at, entry in hearing.record.entries {
      entry.statement.side == :defending and hearing.record.survives(at)
    })

  if hearing.has_beadle_spoken { return false }
  for at in 0..hearing.record.entries.size {
    if beadle.stands_for_the_goose(hearing.record, at) { return true }
  }

  false
}

pub fn tally_line(count: Size, finding: Finding, with_warning: Bool) -> Text {
  claim result
    == tally(count, finding) + if with_warning { " The Beadle is yet to speak." } else { "" }

  text = tally(count, finding)
  if with_warning { text + " The Beadle is yet to speak." } else { text }
}

pub fn tally(count: Size, finding: Finding) -> Text {
  claim if finding.is_proved() { result.ends_with("She would be convicted.") }
  claim if not finding.is_proved() { result.ends_with("She would be cleared.") }

  outlook = if finding.is_proved() { "She would be convicted." } else { "She would be cleared." }
  "Count {count + 1}: {page.sources(finding.accusers.size)} against her, {finding.defenders.size} for her. {outlook}"
}

fn label(at: Size) -> Text { "{at + 1}. ".pad_start(5) }

fn summary(record: Record, at: Size) -> Text {
  entry = record.entries[at]
  Statement { witness, side, words, .. } = entry.statement
  if entry.strike is some(strike) { return "[STRUCK as {strike.ground.name}] {witness.title}" }
  if not record.stands(at) {
    return "[FALLEN] {witness.title}, who {source_note(record, entry)}"
  }

  allegiance = if side == :defending { ", FOR THE GOOSE" } else { "" }
  note = if entry.basis is none { "" } else { " [{source_note(record, entry)}]" }
  "{witness.title}, {witness.role}{allegiance}: \"{words}\"{note}"
}

// The clerk doesn't point out a blocked view or a wrong day. Spotting those is the player's job.
pub fn source_note(record: Record, entry: Entry) -> Text {
  basis = entry.basis else return "has not been asked"
  match basis {
    :saw => if entry.particulars is some(given) {
      "claims to have seen it from {given.place}"
    } else {
      "claims to have seen it, and can be pressed"
    }
    :repeated(earlier) =>
      "had it from {record.entries[earlier].statement.witness.title}, statement {earlier + 1}"
    :rumor(teller) => if record.entries.any(other => other.statement.witness == teller) {
      "had it from {teller.title}, who has been called"
    } else {
      "had it from {teller.title}, who is not in court"
    }
    :guessed => "assumed it"
    :reasoned(earlier) => "reasoned it from statement {earlier + 1}"
  }
}

const nobody_waits = "Nobody is waiting outside."

// Says what names would do, after a call that was refused.
pub fn write_names(edit out: Page, waiting: [Statement]) {
  names = waiting.map(statement => copy statement.witness.short_name)
  out.paragraph(
    if names.is_empty() { nobody_waits } else { "Waiting outside: {page.listed(names)}." }
  )
}

pub fn write_witnesses(edit out: Page, waiting: [Statement]) {
  if waiting.is_empty() {
    out.paragraph(nobody_waits)
    return
  }

  out.paragraph("Waiting outside, to speak for the goose:")
  out.gap()
  for statement in waiting {
    Statement { witness, count, words, .. } = statement
    out.item(
      "  {witness.short_name.pad_end(8)}",
      "{witness.title}, {witness.role}, on count {count + 1}: \"{words}\"",
    )
  }

  out.paragraph("To bring one in, type call and the name on the left.")
}

pub fn write_notes(edit out: Page, hearing: Hearing) {
  if hearing.record.entries.all(entry => entry.basis is none) {
    out.paragraph("You have asked nothing yet. Your notes are a drawing of a goose.")
  }

  for at, entry in hearing.record.entries {
    if entry.basis is not none { write_answers(edit out, hearing, at) }
  }
}

// Repeats what one witness has said under questioning, and no more.
pub fn write_answers(edit out: Page, hearing: Hearing, at: Size) {
  require hearing.record.entries[at].basis is not none

  testimony = hearing.testimony[at]
  out.gap()
  out.item(label(at), "{testimony.statement.witness.title}: \"{testimony.answer}\"")
  if hearing.record.entries[at].particulars is not none and testimony.when_pressed is some(more) {
    out.item("     ", "When pressed: \"{more.answer}\"")
  }
}
