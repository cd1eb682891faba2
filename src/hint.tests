import ./docket
import ./helpers { lady_day_after }
import ./record { Ground }
import ./trial { Trial }

test "following the goose wins every trial" {
  var hearing = Hearing(docket.trials[each(0..docket.trials.size)])
  while suggestion(hearing) is some(move) { expect hearing.play(move) is :answered | :upheld }
  expect consult(hearing).contains("You can rest your case.")
}

test "she skips what has been done, and doesn't name the ground" {
  expect consult(lady_day_after([])).contains("where statement 2 came from")
  expect consult(lady_day_after([:ask(3), :ask(2), :ask(1)])).contains("more to be had")

  hint = consult(lady_day_after([:ask(3), :ask(2), :ask(1), :press(1)]))
  expect hint.contains("be rid of statement 2") and not hint.contains("blind")
}

test "she says so when her alibi has been thrown away" {
  var hearing = Hearing(Trial { ..docket.trials[2], minutes: 60 })
  moves: List<Move> = [:ask(0), :ask(13), :object(0, :hearsay)]
  for move in moves + hearing.trial.defense { _ = hearing.play(move) }
  expect consult(hearing).contains("start over")
}

test "she says so at once, and not only after the court would have risen" {
  var hearing = Hearing(docket.trials[2])
  moves: List<Move> = [:ask(0), :ask(13), :object(0, :hearsay)]
  for move in moves { _ = hearing.play(move) }
  expect consult(hearing).contains("start over")
}

// Each detour asks about a statement, and then may try one ground on it.
test "whatever was done before, she warns exactly when doing as she says would lose" (
  which: u8,
  detours: List<(u8, Ground?)>,
) {
  var hearing = Hearing(docket.trials[Int(which) % docket.trials.size])
  for (number, objection) in detours {
    at = Int(number) % hearing.record.entries.size
    if hearing.minutes_left > 0 { _ = hearing.play(:ask(at)) }
    if hearing.minutes_left > 0 and objection is some(ground) {
      _ = hearing.play(:object(at, ground))
    }
  }

  var hints = List<Text>()
  while hearing.minutes_left > 0 {
    hints.push(consult(hearing))
    if hearing.clears_the_goose() { break }
    move = suggestion(hearing) else break
    expect hearing.play(move) is :answered | :upheld
  }

  for hint in hints {
    expect hint.contains("start over") == not hearing.clears_the_goose()
  }
}
