import ./helpers { hearing_after, lady_day, michaelmas, midsummer, text_of }
import ./invented { Sketches, Visitors }
import ./trial { Move }

fn record_after(moves: [Move]) -> Text {
  var out = Page()
  write_record(edit out, hearing_after(lady_day, moves))
  text_of(out)
}

fn notes_after(moves: [Move]) -> Text {
  var out = Page()
  write_notes(edit out, hearing_after(lady_day, moves))
  text_of(out)
}

test "the record gives no source away before it's asked for" {
  text = record_after([])
  expect text.contains("1. Mr Bannock, the baker: \"I ran, and that goose ran behind me.\" 2.")
  expect not text.contains("[")
  expect text.ends_with("Count 1: 6 sources against her, 0 for her. She would be convicted.")
}

test "the record marks what's known, struck and fallen" {
  text = record_after([:ask(0), :ask(1), :ask(2), :ask(5), :press(1), :object(1, :blind)])
  expect text.contains("[claims to have seen it, and can be pressed]")
  expect text.contains(
    "2. [STRUCK as blind] Mrs Pell 3. [FALLEN] Mr Tuck, who had it from Mrs Pell"
  )
  expect text.contains("[had it from Jem Dray, who is not in court]")
}

test "the notes have only the answers that were given" {
  expect notes_after([]).contains("asked nothing yet")
  expect notes_after([:ask(1)])
    == "2. Mrs Pell: \"I saw it for myself. Very little gets past me, sealed or otherwise.\""
  expect notes_after([:ask(1), :press(1)]).contains("The shutters were closed")
}

test "the notes keep an answer after its statement is struck" {
  expect notes_after([:ask(4), :object(4, :guesswork)]) == notes_after([:ask(4)])
}

test "the clerk's note gives each way of knowing, and names the right teller" {
  var hearing = hearing_after(michaelmas, [])
  moves: List<Move> = [:ask(1), :ask(2), :ask(3), :ask(4), :ask(6), :ask(7), :press(6)]
  for move in moves { expect hearing.play(move) == :entered }

  expect [1, 2, 3, 4, 6, 7].map(at => source_note(hearing.record, hearing.record.entries[at])) == [
    "had it from Jem Dray, who is not in court",
    "had it from Mr Tuck, statement 2",
    "reasoned it from statement 2",
    "assumed it",
    "claims to have seen it from the mill roof",
    "claims to have seen it, and can be pressed",
  ]
}

test "a teller is said to be out of court only until they're called" {
  waiting = hearing_after(midsummer, [:ask(10)]).record
  expect source_note(waiting, waiting.entries[10]) == "had it from Wilf Tuck, who is not in court"
  called = hearing_after(midsummer, [:ask(10), :call(:brother)]).record
  expect source_note(called, called.entries[10]) == "had it from Wilf Tuck, who has been called"
}

fn expected_line(hearing: Hearing, at: Size) -> Text {
  entry = hearing.record.entries[at]
  witness = entry.statement.witness
  note = source_note(hearing.record, entry)
  if entry.strike is some(strike) { return "[STRUCK as {strike.ground.name}] {witness.title}" }
  if invented.surviving_origins(hearing)[at] is none {
    return "[FALLEN] {witness.title}, who {note}"
  }

  var line = "{witness.title}, {witness.role}"
  if entry.statement.side == :defending { line += ", FOR THE GOOSE" }
  line += ": \"{entry.statement.words}\""
  if entry.basis is not none { line += " [{note}]" }
  line
}

test "in any trial, the record lists each statement under its count, with its side and its fate" (
  sketches: Sketches,
  visitors: Visitors,
  is_over: Bool,
) {
  var hearing = invented.played(sketches, visitors)
  if is_over { _ = hearing.hear_the_beadle() }

  var expected = List<Text>()
  for position, count in hearing.trial.counts {
    expected.push("COUNT {position + 1}: that {count.allegation}.")
    for at, given in hearing.testimony {
      if given.statement.count == position {
        expected.push("{at + 1}. {expected_line(hearing, at)}")
      }
    }

    against = invented.accounts(hearing, position, :accusing).size
    in_favor = invented.accounts(hearing, position, :defending).size
    expected.push("Count {position + 1}: {page.sources(against)} against her, {in_favor} for her.")
    expected.push(
      if against >= in_favor + 2 { "She would be convicted." } else { "She would be cleared." }
    )
    if not is_over and invented.has_a_defender(hearing) {
      expected.push("The Beadle is yet to speak.")
    }
  }

  var out = Page()
  write_record(edit out, hearing)
  expect text_of(out) == expected.join(" ")
}
