import ./helpers { hearing_after, lady_day, michaelmas, midsummer, text_of }
import ./invented { Knowledge, Sketches, Visitors }
import ./judgment
import ./record { Side }
import ./session { open_at, say }
import ./trial { Trial }

// What's told of `move` in the Lady Day trial, after the earlier moves.
pub fn told(earlier: [Move], move: Move) -> Text {
  var out = Page(), hearing = hearing_after(lady_day, earlier)
  play(edit out, edit hearing, move)
  text_of(out)
}

// All that the court says in these moves, and then reads back.
fn proceedings(trial: Trial, moves: [Move], with_beadle: Bool = false) -> List<Text> {
  var out = Page(), hearing = Hearing(trial)
  for move in moves { play(edit out, edit hearing, move) }
  clerk.write_record(edit out, hearing)
  if with_beadle { hear_the_beadle(edit out, edit hearing) }
  clerk.write_notes(edit out, hearing)
  judgment.write(edit out, hearing.record, trial.counts)
  out.lines
}

fn subject(move: Move) -> Size { move.target() else panic("nobody is called in this test") }

test "uncovering a repeater lowers the tally" {
  text = told([], :ask(2))
  expect text.starts_with("You: \"How do you know that, Mr Tuck?\" Mr Tuck: \"Well,")
  expect text.contains("The clerk notes that Mr Tuck had it from Mrs Pell, statement 2.")
  expect text.contains("Count 1: 5 sources against her")
}

test "a tally that hasn't moved isn't given again" {
  expect not told([], :ask(5)).contains("Count 1")
}

test "an upheld objection gives its reason, and names what topples" {
  text = told([:ask(1), :ask(2), :ask(3), :press(1)], :object(1, :blind))
  expect text.contains("Upheld.") and text.contains("and admits that the shutters were closed.")
  expect text.contains("Down goes statement 3, which Mr Tuck built on statement 2.")
  expect text.contains("Down goes statement 4, which Reverend Mole built on statement 3.")
  expect not text.contains("Down goes statement 2")
}

test "a question can topple a statement whose footing has gone" {
  expect told([:ask(1), :press(1), :object(1, :blind)], :ask(2)).contains("Down goes statement 3")
}

test "an early objection is overruled in words that give nothing away" {
  at = each(0..6)
  witness = hearing_after(lady_day, []).record.entries[at].statement.witness.title
  expect told([], :object(at, each(Ground.all))).ends_with(
    "Overruled. Nobody has asked {witness} how they know. I rule on what I have heard.\""
  )
}

test "an overruled objection says what's missing" {
  expect told([:ask(1)], :object(1, :blind)).contains("I have not heard where Mrs Pell was")
  expect told([:ask(0), :press(0)], :object(0, :blind)).contains("nothing against the view")
  expect told([:ask(0), :press(0)], :object(0, :stale)).contains("the very day")
}

test "a pressed witness gives their own follow-up" {
  expect told([:ask(0)], :press(0)).starts_with(
    "You: \"Where were you exactly, and when, Mr Bannock?\" Mr Bannock: \"The middle of the green,"
  )
}

test "a call enters the statement and moves the tally, without saying how the witness knows" {
  var out = Page(), again = Page(), hearing = hearing_after(midsummer, [])
  play(edit out, edit hearing, :call(:brother))
  expect text_of(out).contains(
    `12. Wilf Tuck, aged nine, FOR THE GOOSE: "It wasn't the goose. Geese don't wag." Count 2: 5 sources against her, 2 for her.`
  )

  play(edit again, edit hearing, :call(:brother))
  expect text_of(again).starts_with("That witness has already been called")
  expect told([], :call(:brother))
    == "You cannot call anyone by that name. Nobody is waiting outside."
}

test "a ruling gives the reason that fits the witness" {
  expect told([:ask(2)], :object(2, :hearsay)).starts_with(
    "You: \"Objection! Statement 3 is hearsay.\" Dame Honoria: \"Upheld. Mr Tuck is only passing it on"
  )
  expect told([:ask(2)], :object(2, :guesswork)).contains("Overruled. Mr Tuck was told it.")
  expect told([:ask(4)], :object(4, :guesswork)).contains("Upheld. Colonel Bragg has assumed it.")
  expect told([:ask(4)], :object(4, :hearsay)).contains("Overruled. Colonel Bragg saw nothing")
  expect told([:ask(0)], :object(0, :hearsay)).contains("Overruled. Mr Bannock claims to have seen")
}

test "a ruling names the other witness or statement that it turns on" {
  var out = Page(), hearing = hearing_after(michaelmas, [])
  moves: List<Move> = [
    :ask(3),
    :object(3, :hearsay),
    :ask(6),
    :press(6),
    :ask(7),
    :press(7),
    :object(7, :blind),
  ]
  for move in moves { play(edit out, edit hearing, move) }

  expect text_of(out).contains("Overruled. Colonel Bragg may reason from statement 2 for")
  expect text_of(out).contains(
    "Miss Larch was looking from the footbridge, and Old Nat has told us that it was buried in mist."
  )
}

test "five strikes get five different reactions" {
  var game = open_at(lady_day)
  expect say(edit game, "a 5, o 5 g").contains("Marjorie honks, once, and is cautioned.")
  expect say(edit game, "a 6, o 6 h").contains("The Beadle breaks his pencil.")
  expect say(edit game, "a 4, o 4 h").contains("There is a murmur in the gallery.")
  expect say(edit game, "a 3, o 3 h").contains("Marjorie eats the page in question")
  expect say(edit game, "a 2, p 2, o 2 b").contains("tucks in his ankles.")
  expect game.hearing.minutes_left == 9
}

test "in any trial, what's told of a move is what it did to the record" (
  sketches: Sketches,
  is_last_first: Bool,
) {
  var hearing = Hearing(invented.script(sketches)), moves = invented.moves(sketches)
  if is_last_first { moves.sort_by(move => -subject(move)) }

  for move in moves {
    before = copy hearing
    var out = Page()
    play(edit out, edit hearing, move)
    text = text_of(out)

    stood = invented.surviving_origins(before).map(origin => origin is not none)
    stands = invented.surviving_origins(hearing).map(origin => origin is not none)
    is_ruled_on = move is :object(target, _) and stood[target]
    expect text.contains("Upheld.") == (is_ruled_on and not stands[subject(move)])
    expect text.contains("Overruled.") == (is_ruled_on and stands[subject(move)])
    for at in 0..sketches.size {
      has_toppled = stood[at] and not stands[at] and not (is_ruled_on and at == move.target())
      expect text.contains("Down goes statement {at + 1},") == has_toppled
    }

    for count in 0..2 {
      has_moved = Side.all.any(
        side => invented.accounts(before, count, side).size
          != invented.accounts(hearing, count, side).size
      )
      tally = clerk.tally(count, verdict.weigh(hearing.record, count))
      expect text.contains(tally) == has_moved
      expect text.contains("{tally} The Beadle is yet to speak.")
        == (has_moved and invented.has_a_defender(hearing))
    }
  }
}

test "in any trial, what's told of the Beadle's turn is what it did to the record" (
  sketches: Sketches,
  visitors: Visitors,
) {
  before = invented.played(sketches, visitors)
  var out = Page(), hearing = copy before
  hear_the_beadle(edit out, edit hearing)
  text = text_of(out)

  expect text.contains("nothing to ask") == (hearing.record == before.record)
  expect not text.contains("Overruled.") and not text.contains("You:")
  expect not text.contains("yet to speak")
  for at, earlier in before.record.entries {
    entry = hearing.record.entries[at]
    given = hearing.testimony[at]
    witness = entry.statement.witness.title
    asking = "Statement {at + 1}. How do you know that, {witness}?\" {witness}: \"{given.answer}\""
    expect text.count(asking) == if entry.basis == earlier.basis { 0 } else { 1 }
    expect text.contains("Statement {at + 1}. Where") == (entry.particulars != earlier.particulars)
    expect text.contains("Objection! Statement {at + 1} is") == (entry.strike != earlier.strike)

    has_toppled = entry.strike is none
      and invented.surviving_origins(before)[at] is not none
      and invented.surviving_origins(hearing)[at] is none
    expect text.count("Down goes statement {at + 1},") == if has_toppled { 1 } else { 0 }
  }
}

test "nothing said in court depends on an answer that wasn't asked for" (
  sketches: Sketches,
  other: Knowledge,
) {
  var altered = copy sketches, moves = invented.moves(sketches)
  for at, sketch in sketches {
    are_both_sightings = sketch.knowledge is :saw(_, _, _) and other is :saw(_, _, _)
    if sketch.treatment == :ignore or (sketch.treatment == :ask and are_both_sightings) {
      altered[at].knowledge = other
    }

    // A refusal or a ruling mustn't give it away either.
    if sketch.treatment == :ignore { moves.push(:press(at)) }
    for ground in Ground.all { moves.push(:object(at, ground)) }
  }

  expect proceedings(invented.script(altered), moves)
    == proceedings(invented.script(sketches), moves)
}

test "a trial goes just as if those who are never called had stayed at home" (
  sketches: Sketches,
  visitors: Visitors,
) {
  trial = invented.script(sketches, visitors)
  moves = invented.moves(sketches, visitors)
  called = trial.waiting.filter(given => moves.has(:call(given.statement.witness)))
  expect proceedings(trial, moves, with_beadle: true)
    == proceedings(Trial { ..trial, waiting: called }, moves, with_beadle: true)
}
