import ./docket
import ./hearing { Hearing }
import ./helpers { hearing_after, lady_day, text_of }
import ./invented { Sketches, Visitors }
import ./record { Ground, Statement }

fn judgment_of(hearing: Hearing) -> Text {
  var out = Page()
  write(edit out, hearing.record, hearing.trial.counts)
  text_of(out)
}

test "a conviction shows repeaters as one source, and passes sentence" {
  text = judgment_of(hearing_after(lady_day, [:ask(2), :ask(3)]))
  expect text.starts_with("JUDGMENT") and text.contains("Nothing was struck out")
  expect text.contains("Reverend Mole, repeating Mr Tuck, says:")
  expect text.contains("That is Mrs Pell's account 3 times over, and I count it once.")
  expect text.contains("That makes 4 sources against her, and no source for her.")
  expect text.contains("I find the goose GUILTY. She will wear a bell until Midsummer.")
}

test "an acquittal says what was struck and what fell" {
  text = judgment_of(hearing_after(lady_day, docket.trials[lady_day].defense))
  expect text.contains(
    "On the advocate's objection, I have struck out statements 2 (blind), 5 (guesswork) and 6 (hearsay)."
  )
  expect text.contains("statements 3 and 4 fell too.")
  expect text.contains("on one person's word. The count is DISMISSED.")
  expect text.contains("NOT GUILTY") and not text.contains("bell")
}

test "each strike is put down to whoever objected" {
  var record =
    Record(Villager.all[..3].map(witness => Statement { witness, count: 0, words: "She ran." }))
  record.note_basis(0, :guessed)
  record.note_basis(1, :rumor(:carrier))
  record.note_basis(2, :reasoned(0))

  expect record.object(0, :guesswork, :beadle)
  his = "On the Beadle's objection, I have struck out statement 1 (guesswork)."
  expect exclusions(record).starts_with("{his} Being left with nothing to stand on, statement 3")

  expect record.object(1, :hearsay, :advocate)
  mine = "On the advocate's objection, I have struck out statement 2 (hearsay)."
  expect exclusions(record).starts_with("{mine} {his} Being left")
}

fn concluded(against: Size, in_favor: Size) -> Text {
  conclusion(Finding { accusers: Villager.all[..against], defenders: Villager.all[..in_favor] })
}

test "a count's conclusion gives the reason that fits its sources" {
  expect concluded(0, each(0..3))
    == "Nothing is left against her but the Beadle's expression. The count is DISMISSED."
  expect concluded(1, each(0..3)).ends_with("on one person's word. The count is DISMISSED.")
  expect concluded(2, each(1..5)).ends_with("and has not got it. The count is DISMISSED.")
  expect concluded(2, 0).ends_with("that the law requires. The count is PROVED.")
  expect concluded(3, 1).ends_with("that the law requires. The count is PROVED.")
  expect concluded(2, 1).starts_with("That makes 2 sources against her, and 1 source for her.")
}

// Each step questions a witness fully, and then may object.
test "a judgment quotes all that's still in the record, and nothing else" (
  which: u8,
  steps: List<(u8, Ground?)>,
) {
  var trial = docket.trials[Int(which) % docket.trials.size]
  trial.minutes = 7 * steps.size
  var hearing = Hearing(trial)
  for (number, objection) in steps {
    at = Int(number) % trial.openings.size
    _ = hearing.play(:ask(at))
    _ = hearing.play(:press(at))
    if objection is some(ground) { _ = hearing.play(:object(at, ground)) }
  }

  text = judgment_of(hearing)
  for at, entry in hearing.record.entries {
    expect text.contains(entry.statement.words.replace("\n", " ")) == hearing.record.stands(at)
  }

  expect text.contains("NOT GUILTY") == hearing.clears_the_goose()
  for position, count in trial.counts {
    expect text.contains(count.penalty) == verdict.weigh(hearing.record, position).is_proved()
  }
}

test "a citation says how the witness was shown to know, and names whom they repeat" {
  var record =
    Record(Villager.all[..6].map(witness => Statement { witness, count: 0, words: "She ran." }))
  record.note_basis(1, :saw)
  record.note_basis(2, :rumor(:carrier))
  record.note_basis(3, :repeated(2))
  record.note_basis(4, :guessed)
  record.note_basis(5, :reasoned(1))

  expect List.filled_by(6, at => citation(record, at)) == [
    `Mr Bannock, unquestioned, says: "She ran." (1)`,
    `Mrs Pell, as an eyewitness, says: "She ran." (2)`,
    `Mr Tuck, repeating Jem Dray, says: "She ran." (3)`,
    `Reverend Mole, repeating Mr Tuck, says: "She ran." (4)`,
    `Colonel Bragg, in a guess that was left standing, says: "She ran." (5)`,
    `Miss Larch, reasoning from statement 2, says: "She ran." (6)`,
  ]
}

fn expected_side(heading: Str, record: Record, accounts: Map<Villager, List<Size>>) -> Text {
  var text = if accounts.is_empty() { "" } else { "{heading} " }
  for source, account in accounts {
    text += "- "
    for at in account { text += "{citation(record, at)} " }
    if account.size > 1 {
      text += "That is {source.title}'s account {account.size} times over, and I count it once. "
    }
  }

  text
}

test "in any trial, each survivor is cited once, under its own count, side and source" (
  sketches: Sketches,
  visitors: Visitors,
) {
  hearing = invented.played(sketches, visitors)
  var expected = "", penalties = List<Text>()
  for position, count in hearing.trial.counts {
    against = invented.accounts(hearing, position, :accusing)
    in_favor = invented.accounts(hearing, position, :defending)
    expected += "Count {position + 1}: that {count.allegation}. "
    expected += expected_side("Against the goose:", hearing.record, against)
    expected += expected_side("For the goose:", hearing.record, in_favor)
    expected += conclusion(Finding { accusers: against.keys(), defenders: in_favor.keys() }) + " "
    if against.size >= in_favor.size + 2 { penalties.push(count.penalty) }
  }

  expected += if penalties.is_empty() {
    "I find the goose NOT GUILTY. She leaves this court without a stain on her feathers."
  } else {
    "I find the goose GUILTY on {penalties.size} of the 2 counts. {penalties.join(" ")}"
  }

  expect judgment_of(hearing).cut_text("= ").1
    == "{exclusions(hearing.record)} {expected} Signed, Honoria Quill, Justice of the Peace"
}

test "in any trial, the judgment lists exactly what was struck and what fell" (sketches: Sketches) {
  hearing = invented.played(sketches)
  var struck = List<Text>(), fallen = List<Size>()
  for at, origin in invented.surviving_origins(hearing) {
    if origin is not none { continue }
    match hearing.record.entries[at].strike {
      none => fallen.push(at)
      some(strike) => struck.push("{at + 1} ({strike.ground.name})")
    }
  }

  text = judgment_of(hearing)
  expect text.contains("Nothing was struck out") == struck.is_empty()
  expect text.contains("fell too") == not fallen.is_empty()
  if not struck.is_empty() {
    expect text.contains("On the advocate's objection, I have struck out {page.numbered(struck)}.")
  }

  if not fallen.is_empty() {
    expect text.contains("stand on, {page.statements(fallen)} fell too.")
  }
}
