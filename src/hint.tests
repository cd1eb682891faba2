import ./docket
import ./helpers { lady_day_after }
import ./trial { Trial }

test "following the goose wins every trial" {
  var hearing = Hearing(docket.trials[each(0..docket.trials.size)])
  while suggestion(hearing) is some(move) { expect hearing.play(move) is :answered | :upheld }
  expect consult(hearing).contains("You can rest your case.")
}

test "she skips what has been done, and doesn't name the ground" {
  expect consult(lady_day_after([])).contains("where statement 2 came from")
  expect consult(lady_day_after([:ask(3), :ask(2), :ask(1)])).contains("more to be had")

  hint = consult(lady_day_after([:ask(3), :ask(2), :ask(1), :press(1)]))
  expect hint.contains("be rid of statement 2") and not hint.contains("blind")
}

test "she says so when her alibi has been thrown away" {
  var hearing = Hearing(Trial { ..docket.trials[2], minutes: 60 })
  moves: List<Move> = [:ask(0), :ask(13), :object(0, :hearsay)]
  for move in moves + hearing.trial.defense { _ = hearing.play(move) }
  expect consult(hearing).contains("start over")
}

test "she says so at once, and not only after the court would have risen" {
  var hearing = Hearing(docket.trials[2])
  moves: List<Move> = [:ask(0), :ask(13), :object(0, :hearsay)]
  for move in moves { _ = hearing.play(move) }
  expect consult(hearing).contains("start over")
}
