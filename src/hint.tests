import ./docket
import ./helpers { hearing_after, lady_day, michaelmas, midsummer, plan_wins }
import ./invented { Sketch, Visitor }
import ./record { Ground }
import ./trial { Trial }

test "following the goose wins every trial" {
  var hearing = Hearing(docket.trials[each(0..docket.trials.size)])
  while suggestion(hearing) is some(move) { expect hearing.play(move) is :answered | :upheld }
  expect consult(hearing, :spent).contains("You can rest your case.")
}

test "she skips what has been done, and doesn't name the ground" {
  expect consult(hearing_after(lady_day, []), :spent).contains("where statement 2 came from")
  expect consult(hearing_after(lady_day, [:ask(3), :ask(2), :ask(1)]), :spent)
    .contains("more to be had")

  hint = consult(hearing_after(lady_day, [:ask(3), :ask(2), :ask(1), :press(1)]), :spent)
  expect hint.contains("be rid of statement 2") and not hint.contains("blind")
}

test "she says so when her alibi has been thrown away" {
  var hearing = Hearing(Trial { ..docket.trials[michaelmas], minutes: 60 })
  moves: List<Move> = [:ask(0), :ask(13), :object(0, :hearsay)]
  for move in moves + hearing.trial.defense { _ = hearing.play(move) }
  expect consult(hearing, :spent).contains("start over")
}

test "she says so at once, and not only after the court would have risen" {
  hearing = hearing_after(michaelmas, [:ask(0), :ask(13), :object(0, :hearsay)])
  expect consult(hearing, :spent).contains("start over")
}

test "she doesn't count on a statement that the Beadle will have struck" {
  defense = docket.trials[midsummer].defense
  hearing = hearing_after(midsummer, defense[..defense.size - 1])
  expect hearing.clears_the_goose()
  expect consult(hearing, :spent)
    == "Marjorie goes and honks under the door. She would like you to call Wilf."
}

test "she goes by the number that a called witness really has" {
  visitors = [0, 1].map(witness => Visitor {
    sketch: Sketch { witness, count: 0, side: :defending, knowledge: :guessed, treatment: :ignore },
    is_called: false,
  })

  var trial = invented.script([], visitors)
  trial.defense = [:call(:baker), :ask(0), :object(0, :guesswork)]
  var hearing = Hearing(trial)
  expect hearing.play(:call(:postmistress)) == :answered
  expect suggestion(hearing) == :call(:baker) and hearing.play(:call(:baker)) == :answered
  expect suggestion(hearing) == :ask(1) and hearing.play(:ask(1)) == :answered
  expect suggestion(hearing) == :object(1, :guesswork)
}

// Each detour may call somebody. Then it asks about a statement, and may press it and try a ground.
test "whatever was done before, she warns exactly when doing as she says would lose" (
  which: u8,
  detours: List<(u8?, u8, Bool, Ground?)>,
) {
  var hearing = Hearing(docket.trials[Int(which) % docket.trials.size])
  for (visitor, number, presses, objection) in detours {
    waiting = hearing.still_waiting()
    if hearing.minutes_left > 0 and visitor is some(choice) and not waiting.is_empty() {
      _ = hearing.play(:call(waiting[Int(choice) % waiting.size].witness))
    }

    at = Int(number) % hearing.record.entries.size
    if hearing.minutes_left > 0 { _ = hearing.play(:ask(at)) }
    if hearing.minutes_left > 0 and presses { _ = hearing.play(:press(at)) }
    if hearing.minutes_left > 0 and objection is some(ground) {
      _ = hearing.play(:object(at, ground))
    }
  }

  will_win = plan_wins(hearing)
  var hints = List<Text>()
  while hearing.minutes_left > 0 {
    hint = consult(hearing, :spent)
    hints.push(hint)
    var rested = copy hearing
    _ = rested.hear_the_beadle()
    expect hint.contains("You can rest") == rested.clears_the_goose()
    if rested.clears_the_goose() { break }

    move = winning_move(hearing) else suggestion(hearing) else break
    expect hearing.play(move) is :answered | :upheld
  }

  _ = hearing.hear_the_beadle()
  expect hearing.clears_the_goose() == will_win
  for hint in hints {
    expect hint.contains("start over") == not hearing.clears_the_goose()
  }
}

test "however short the time, she warns exactly when no order of her plan wins" {
  trial = docket.trials[each(0..docket.trials.size)]
  hearing = Hearing(Trial { ..trial, minutes: each(1..=trial.minutes) })
  expect consult(hearing, :spent).contains("start over") == not plan_wins(hearing)
}

test "while the usual order wins, she keeps to it" {
  var hearing = Hearing(docket.trials[each(0..docket.trials.size)])
  for move in copy hearing.trial.defense {
    expect consult(hearing, :spent) == gesture(hearing, move)
    _ = hearing.play(move)
  }
}
