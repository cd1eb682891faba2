// The magistrate's written judgment. It's given the record and the charge, and never the script.
import ./page { Page }
import ./record { Counsel, Record, Side }
import ./trial { Count }
import ./verdict { Finding }
import ./village { Villager }

pub fn write(edit out: Page, record: Record, counts: [Count]) {
  out.heading("Judgment in the Village versus the Goose")
  out.paragraph(exclusions(record))

  for position, count in counts {
    finding = verdict.weigh(record, position)
    out.paragraph("Count {position + 1}: that {count.allegation}.")
    write_side(edit out, record, position, :accusing, finding.accusers)
    write_side(edit out, record, position, :defending, finding.defenders)
    out.paragraph(conclusion(finding))
  }

  out.paragraph(order(record, counts))
  out.paragraph("Signed, Honoria Quill, Justice of the Peace")
}

table whose(objector: Counsel) -> Str {
  :advocate => "the advocate's"
  :beadle   => "the Beadle's"
}

// What has left the record is named by its number, and never quoted.
fn exclusions(record: Record) -> Text {
  sentences = Counsel.all.filter_map(objector => strikes_by(record, objector))
  if sentences.is_empty() {
    return "Nothing was struck out, so I am obliged to consider all of it."
  }

  var text = sentences.join(" "), toppled = List<Size>()
  for at, entry in record.entries {
    if entry.strike is none and not record.stands(at) { toppled.push(at) }
  }

  if not toppled.is_empty() {
    text += " Being left with nothing to stand on, {page.statements(toppled)} fell too."
  }

  text + " I have put all that out of my mind, with some relief, and decide on what remains."
}

fn strikes_by(record: Record, objector: Counsel) -> Text? {
  var labels = List<Text>()
  for at, entry in record.entries {
    if entry.strike is some(strike) and strike.objector == objector {
      labels.push("{at + 1} ({strike.ground.name})")
    }
  }

  if labels.is_empty() { return none }
  "On {whose(objector)} objection, I have struck out {page.numbered(labels)}."
}

fn write_side(edit out: Page, record: Record, count: Size, side: Side, sources: [Villager]) {
  if sources.is_empty() { return }

  out.paragraph(match side {
    :accusing => "Against the goose:"
    :defending => "For the goose:"
  })

  evidence = verdict.evidence(record, count, side)
  for source in sources {
    account = evidence.filter(at => verdict.source_of(record, at) == source)
    var sentences = account.map(at => citation(record, at))
    if account.size > 1 {
      sentences.push(
        "That is {source.title}'s account {account.size} times over, and I count it once."
      )
    }

    out.item("  - ", sentences.join(" "))
  }
}

fn citation(record: Record, at: Size) -> Text {
  entry = record.entries[at]
  manner = match entry.basis {
    none => "unquestioned"
    some(:saw) => "as an eyewitness"
    some(:repeated(earlier)) => "repeating {record.entries[earlier].statement.witness.title}"
    some(:rumor(teller)) => "repeating {teller.title}"
    some(:guessed) => "in a guess that was left standing"
    some(:reasoned(earlier)) => "reasoning from statement {earlier + 1}"
  }

  "{entry.statement.witness.title}, {manner}, says: \"{entry.statement.words}\" ({at + 1})"
}

fn conclusion(finding: Finding) -> Text {
  claim if finding.is_proved() { result.ends_with("The count is PROVED.") }
  claim if not finding.is_proved() { result.ends_with("The count is DISMISSED.") }

  tally = "That makes {page.sources(finding.accusers.size)} against her, and {page.sources(finding.defenders.size)} for her."
  if finding.is_proved() {
    "{tally} The village has the lead of two that the law requires. The count is PROVED."
  } else if finding.accusers.is_empty() {
    "Nothing is left against her but the Beadle's expression. The count is DISMISSED."
  } else if finding.accusers.size == 1 {
    "{tally} I would not convict a wasp on one person's word. The count is DISMISSED."
  } else {
    "{tally} The village needs a lead of two, and has not got it. The count is DISMISSED."
  }
}

fn penalties_due(record: Record, counts: [Count]) -> List<Text> {
  claim result
    == range_list(0, counts.size)
      .filter(at => verdict.weigh(record, at).is_proved())
      .map(at => counts[at].penalty)

  var penalties = List<Text>()
  for position, count in counts {
    if verdict.weigh(record, position).is_proved() { penalties.push(count.penalty) }
  }

  penalties
}

fn order(record: Record, counts: [Count]) -> Text {
  spec is_guilty = any at in 0..counts.size { verdict.weigh(record, at).is_proved() }
  claim if is_guilty { result.starts_with("I find the goose GUILTY") }
  claim if not is_guilty { result.starts_with("I find the goose NOT GUILTY") }

  penalties = penalties_due(record, counts)
  if penalties.is_empty() {
    return "I find the goose NOT GUILTY. She leaves this court without a stain on her feathers."
  }

  extent = if counts.size == 1 { "" } else { " on {penalties.size} of the {counts.size} counts" }
  "I find the goose GUILTY{extent}. {penalties.join(" ")}"
}
