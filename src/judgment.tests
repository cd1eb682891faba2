import ./docket
import ./hearing { Hearing }
import ./helpers { lady_day_after, unwrapped }
import ./record { Ground }

fn judgment_of(hearing: Hearing) -> Text {
  var out = Page()
  write(edit out, hearing.record, hearing.trial.counts)
  unwrapped(out)
}

test "a conviction shows repeaters as one source, and passes sentence" {
  text = judgment_of(lady_day_after([:ask(2), :ask(3)]))
  expect text.starts_with("JUDGMENT") and text.contains("Nothing was struck out")
  expect text.contains("Reverend Mole, repeating Mr Tuck, says:")
  expect text.contains("That is Mrs Pell's account 3 times over, and I count it once.")
  expect text.contains("That makes 4 sources against her, and no source for her.")
  expect text.contains("I find the goose GUILTY. She will wear a bell until Midsummer.")
}

test "an acquittal says what was struck and what fell" {
  text = judgment_of(lady_day_after(docket.trials[0].defense))
  expect text.contains("I have struck out statements 2, 5 and 6.")
  expect text.contains("statements 3 and 4 fell too.")
  expect text.contains("on one person's word. The count is DISMISSED.")
  expect text.contains("NOT GUILTY") and not text.contains("bell")
}

fn concluded(against: Size, in_favor: Size) -> Text {
  conclusion(Finding { accusers: Villager.all[..against], defenders: Villager.all[..in_favor] })
}

test "a count's conclusion gives the reason that fits its sources" {
  expect concluded(0, each(0..3))
    == "Nothing is left against her but the Beadle's expression. The count is DISMISSED."
  expect concluded(1, each(0..3)).ends_with("on one person's word. The count is DISMISSED.")
  expect concluded(2, each(1..5)).ends_with("and has not got it. The count is DISMISSED.")
  expect concluded(2, 0).ends_with("that the law requires. The count is PROVED.")
  expect concluded(3, 1).ends_with("that the law requires. The count is PROVED.")
  expect concluded(2, 1).starts_with("That makes 2 sources against her, and 1 source for her.")
}

// Each step questions a witness fully, and then may object.
test "a judgment quotes all that's still in the record, and nothing else" (
  which: u8,
  steps: List<(u8, Ground?)>,
) {
  var trial = docket.trials[Int(which) % docket.trials.size]
  trial.minutes = 7 * steps.size
  var hearing = Hearing(trial)
  for (number, objection) in steps {
    at = Int(number) % trial.testimony.size
    _ = hearing.play(:ask(at))
    _ = hearing.play(:press(at))
    if objection is some(ground) { _ = hearing.play(:object(at, ground)) }
  }

  text = judgment_of(hearing)
  for at, entry in hearing.record.entries {
    expect text.contains(entry.statement.words.replace("\n", " ")) == hearing.record.stands(at)
  }

  expect text.contains("NOT GUILTY") == hearing.clears_the_goose()
  for position, count in trial.counts {
    expect text.contains(count.penalty) == verdict.weigh(hearing.record, position).is_proved()
  }
}
