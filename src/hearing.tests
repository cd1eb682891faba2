import ./docket
import ./helpers { hearing_after, lady_day, midsummer }

// Positions in the Lady Day trial.
const baker = 0
const postmistress = 1
const colonel = 4

test "a question takes one minute, and an objection five whichever way it goes" {
  var hearing = hearing_after(lady_day, [])
  expect hearing.play(:object(colonel, :guesswork)) == :overruled and hearing.minutes_left == 35
  expect hearing.play(:ask(colonel)) == :entered and hearing.minutes_left == 34
  expect hearing.play(:object(colonel, :guesswork)) == :upheld and hearing.minutes_left == 29
}

test "a closed shutter is no ground until the witness is pressed" {
  var hearing = hearing_after(lady_day, [])
  expect hearing.play(:ask(postmistress)) == :entered
  expect hearing.play(:object(postmistress, :blind)) == :overruled
  expect hearing.play(:press(postmistress)) == :entered
  expect hearing.play(:object(postmistress, :blind)) == :upheld
}

test "a move that can't be made is refused, and takes no time" {
  moves: List<Move> = [:ask(baker), :press(baker), :ask(colonel), :object(colonel, :guesswork)]
  var hearing = hearing_after(lady_day, moves)

  expect hearing.play(:ask(6)) == :refused(:no_such_statement)
  expect hearing.play(:ask(baker)) == :refused(:already_answered(baker))
  expect hearing.play(:press(baker)) == :refused(:already_answered(baker))
  expect hearing.play(:press(postmistress)) == :refused(:not_asked_yet(postmistress))
  expect hearing.play(:press(colonel)) == :refused(:not_an_eyewitness)
  expect hearing.play(:object(colonel, :guesswork)) == :refused(:already_out(colonel))
  expect hearing.minutes_left == 32
}

test "an objection in the last minute is heard in full" {
  var hearing = Hearing(Trial { ..docket.trials[lady_day], minutes: 2 })
  expect hearing.play(:ask(colonel)) == :entered
  expect hearing.play(:object(colonel, :guesswork)) == :upheld and hearing.minutes_left == 0
}

test "a call takes three minutes, and its statement is then like any other" {
  var hearing = hearing_after(midsummer, [])
  expect hearing.play(:ask(11)) == :refused(:no_such_statement)
  expect hearing.play(:call(:brother)) == :entered and hearing.minutes_left == 32
  expect hearing.find_called(:brother) == 11
  expect hearing.play(:ask(11)) == :entered and hearing.play(:press(11)) == :entered
  expect hearing.play(:object(11, :hearsay)) == :overruled
}

test "only somebody who is still outside can be called" {
  var hearing = hearing_after(midsummer, [])
  expect hearing.play(:call(:brother)) == :entered
  expect hearing.play(:call(:brother)) == :refused(:already_called)
  expect hearing.play(:call(each(:child, :peddler))) == :refused(:not_waiting)
  expect hearing.minutes_left == 32 and hearing.record.entries.size == 12
}

test "a call in the last minute is heard in full" {
  var hearing = Hearing(Trial { ..docket.trials[midsummer], minutes: 1 })
  expect hearing.play(:call(:brother)) == :entered and hearing.minutes_left == 0
  expect hearing.record.entries.size == 12
}

test "a called witness and their repeater are one source, once that's shown" {
  var hearing = hearing_after(midsummer, [])
  _ = hearing.play(:call(:brother))
  expect verdict.weigh(hearing.record, 1).defenders == [:child, :brother]
  _ = hearing.play(:ask(10))
  expect verdict.weigh(hearing.record, 1).defenders == [:brother]
}
