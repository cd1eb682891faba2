import ./hearing { Hearing }
import ./helpers { hearing_after, lady_day, midsummer }
import ./invented { Knowledge, Sketch, Sketches, Treatment, Visitors }
import ./record { Ground, Side, Strike }
import ./trial { Trial }

fn turn_after(take hearing: Hearing) -> List<Move> {
  hearing.hear_the_beadle().map(step => step.move)
}

fn sketch(side: Side, knowledge: Knowledge, treatment: Treatment = :ignore) -> Sketch {
  Sketch { witness: 0, count: 0, side, knowledge, treatment }
}

test "he has nothing to do if nobody speaks for her" {
  expect turn_after(hearing_after(lady_day, [])) == []
}

test "he asks all his questions before he objects" {
  expect turn_after(hearing_after(midsummer, [:call(:brother)]))
    == [:ask(10), :ask(11), :press(11), :object(10, :hearsay)]
}

test "he skips what has been answered, and what's out" {
  expect turn_after(hearing_after(midsummer, [:call(:brother), :ask(10), :ask(11)]))
    == [:press(11), :object(10, :hearsay)]
  expect turn_after(hearing_after(midsummer, [:ask(10), :object(10, :hearsay)])) == []
}

test "he doesn't object to what his last objection toppled" {
  hearing = invented.played([sketch(:defending, :guessed), sketch(:defending, :repeated(0))])
  expect turn_after(hearing) == [:ask(0), :ask(1), :object(0, :guesswork)]
}

test "he doesn't question what his last question toppled" {
  hearing = invented.played([
    sketch(:accusing, :guessed, :attack),
    sketch(:defending, :reasoned(0)),
    sketch(:defending, :repeated(1), :ask),
  ])
  expect turn_after(hearing) == [:ask(1)]
}

test "he uses an obstacle that a later witness of hers lets slip to him" {
  hearing = invented.played([
    sketch(:defending, :saw(:pump, false, none)),
    sketch(:defending, :saw(:roof, false, :pump)),
  ])
  expect turn_after(hearing) == [:ask(0), :press(0), :ask(1), :press(1), :object(0, :blind)]
}

test "he can use the village's obstacle only if the advocate brought it out, struck or not" {
  treatment = each(Treatment.all)
  hearing = invented.played([
    sketch(:accusing, :saw(:pump, false, :pump), treatment),
    sketch(:defending, :saw(:pump, false, none)),
  ])
  expect turn_after(hearing).has(:object(1, :blind)) == (treatment is :press | :attack)
}

// A plain model of his turn, in which the advocate makes each move for him.
fn model_turn(edit hearing: Hearing) -> List<Move> {
  var made = List<Move>()
  hers = List
    .filled_by(hearing.testimony.size, at => at)
    .filter(at => hearing.testimony[at].statement.side == :defending)
  for at in hers {
    questions: List<Move> = [:ask(at), :press(at)]
    for question in questions {
      stands = invented.surviving_origins(hearing)[at] is not none
      if stands and hearing.play(question) == :answered { made.push(question) }
    }
  }

  for at in hers {
    for ground in Ground.all {
      if hearing.play(:object(at, ground)) == :upheld { made.push(:object(at, ground)) }
    }
  }

  made
}

test "in any trial, his turn does what the advocate would have done in his place" (
  sketches: Sketches,
  visitors: Visitors,
) {
  before = invented.played(sketches, visitors)
  var hearing = copy before, model = copy before
  moves = hearing.hear_the_beadle().map(step => step.move)
  expect moves == model_turn(edit model)
  expect hearing.minutes_left == before.minutes_left

  var expected = copy model.record.entries
  for move in moves {
    if move is :object(at, ground) { expected[at].strike = Strike { ground, objector: :beadle } }
  }

  expect hearing.record.entries == expected
}

test "he has his turn even if the advocate's time has run out" {
  hearing = Hearing(Trial { ..invented.script([sketch(:defending, :guessed)]), minutes: 0 })
  expect turn_after(hearing) == [:ask(0), :object(0, :guesswork)]
}
