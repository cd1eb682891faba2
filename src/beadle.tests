import ./hearing { Hearing }
import ./helpers { christmas, hearing_after, lady_day, michaelmas, midsummer }
import ./invented { Knowledge, Sketch, Sketches, Treatment, Visitors }
import ./record { Ground, Side, Strike }
import ./session { open_at, say }
import ./trial { Trial }

// At Midsummer, this clears her only for as long as Posy's hearsay stands.
const leaning_on_posy = "a 2, a 3, a 4, p 2, a 8, p 8, o 2 b, a 5, p 5, o 5 s, a 6, a 7, a 9, o 6 h"

const michaelmas_defense = "a 1, a 2, a 3, a 4, o 2 h, a 5, a 6, o 5 g, a 7, p 7, a 8, p 8, a 9, a 11, o 8 b, a 10, p 10, o 10 s"

const turn_after_wilf: List<Text> = [
  "Statement 11. How do you know that",
  "Statement 12. How do you know that",
  "Statement 12. Where were you exactly",
  "Objection! Statement 11 is hearsay.",
]

fn turn_after(take hearing: Hearing) -> List<Move> {
  hearing.hear_the_beadle().map(made => made.move)
}

fn sketch(side: Side, knowledge: Knowledge, treatment: Treatment = :ignore) -> Sketch {
  Sketch { witness: 0, count: 0, side, knowledge, treatment }
}

// A plain model of his turn, in which the advocate makes each move for him.
fn model_turn(edit hearing: Hearing) -> List<Move> {
  var made = List<Move>()
  hers = List
    .filled_by(hearing.testimony.size, at => at)
    .filter(at => hearing.testimony[at].statement.side == :defending)
  for at in hers {
    questions: List<Move> = [:ask(at), :press(at)]
    for question in questions {
      stands = invented.surviving_origins(hearing)[at] is not none
      if stands and hearing.play(question) == :entered { made.push(question) }
    }
  }

  for at in hers {
    for ground in Ground.all {
      if hearing.play(:object(at, ground)) == :upheld { made.push(:object(at, ground)) }
    }
  }

  made
}

// The Beadle's speeches in a reply, each as far as the first comma.
pub fn beadle_says(reply: Str) -> List<Text> {
  reply.split_text("The Beadle: \"").list()[1..].map(rest => copy rest.cut('"').0.cut(',').0)
}

fn judgment_in(reply: Str) -> Text { reply.cut_text("JUDGMENT").1 else panic("no judgment") }

test "he has nothing to do if nobody speaks for her" {
  expect turn_after(hearing_after(lady_day, [])) == []
}

test "he asks all his questions before he objects" {
  expect turn_after(hearing_after(midsummer, [:call(:brother)]))
    == [:ask(10), :ask(11), :press(11), :object(10, :hearsay)]
}

test "he skips what has been answered, and what's out" {
  expect turn_after(hearing_after(midsummer, [:call(:brother), :ask(10), :ask(11)]))
    == [:press(11), :object(10, :hearsay)]
  expect turn_after(hearing_after(midsummer, [:ask(10), :object(10, :hearsay)])) == []
}

test "he doesn't object to what his last objection toppled" {
  hearing = invented.played([sketch(:defending, :guessed), sketch(:defending, :repeated(0))])
  expect turn_after(hearing) == [:ask(0), :ask(1), :object(0, :guesswork)]
}

test "he doesn't question what his last question toppled" {
  hearing = invented.played([
    sketch(:accusing, :guessed, :attack),
    sketch(:defending, :reasoned(0)),
    sketch(:defending, :repeated(1), :ask),
  ])
  expect turn_after(hearing) == [:ask(1)]
}

test "he uses an obstacle that a later witness of hers lets slip to him" {
  hearing = invented.played([
    sketch(:defending, :saw(:pump, false, none)),
    sketch(:defending, :saw(:roof, false, :pump)),
  ])
  expect turn_after(hearing) == [:ask(0), :press(0), :ask(1), :press(1), :object(0, :blind)]
}

test "he can use the village's obstacle only if the advocate brought it out, struck or not" {
  treatment = each(Treatment.all)
  hearing = invented.played([
    sketch(:accusing, :saw(:pump, false, :pump), treatment),
    sketch(:defending, :saw(:pump, false, none)),
  ])
  expect turn_after(hearing).has(:object(1, :blind)) == (treatment is :press | :attack)
}

test "in any trial, his turn does what the advocate would have done in his place" (
  sketches: Sketches,
  visitors: Visitors,
) {
  before = invented.played(sketches, visitors)
  var hearing = copy before, model = copy before
  moves = hearing.hear_the_beadle().map(made => made.move)
  expect moves == model_turn(edit model)
  expect hearing.minutes_left == before.minutes_left

  var expected = copy model.record.entries
  for move in moves {
    if move is :object(at, ground) { expected[at].strike = Strike { ground, objector: :beadle } }
  }

  expect hearing.record.entries == expected
}

test "he has his turn even if the advocate's time has run out" {
  hearing = Hearing(Trial { ..invented.script([sketch(:defending, :guessed)]), minutes: 0 })
  expect turn_after(hearing) == [:ask(0), :object(0, :guesswork)]
}

// In a whole game.

test "the Beadle has Posy's hearsay struck, and the judgment goes by what he leaves" {
  var game = open_at(midsummer)
  expect say(edit game, leaning_on_posy).contains("Count 2: 2 sources against her, 1 for her.")
  expect game.hearing.minutes_left == 9 and not say(edit game, "hint").contains("You can rest")

  reply = say(edit game, "rest")
  expect beadle_says(reply)
    == ["Statement 11. How do you know that", "Objection! Statement 11 is hearsay."]
  expect reply.contains("My brother Wilf told me.") and reply.contains("Upheld. Posy Tuck is only")
  expect reply.contains("The count is DISMISSED. Count 2:")
  expect reply.contains("2 sources against her, and no source for her. The village has the lead")
  expect reply.contains(
    "On the advocate's objection, I have struck out statements 2 (blind), 5 (stale) and 6 (hearsay). On the Beadle's objection, I have struck out statement 11 (hearsay)."
  )
  expect reply.contains("GUILTY on 1 of the 2 counts") and reply.contains("It could have been won.")
  expect not judgment_in(reply).contains("somebody with ears")

  expect game.hearing.minutes_left == 9
  expect say(edit game, "record").contains("11. [STRUCK as hearsay] Posy Tuck")
  expect say(edit game, "notes").contains("11. Posy Tuck: \"My brother Wilf told me.")
}

test "Wilf survives the Beadle, and clears her" {
  var game = open_at(midsummer)
  reply = say(edit game, "{leaning_on_posy}, call wilf, rest")
  expect beadle_says(reply) == turn_after_wilf
  expect reply.contains("2 sources against her, and 1 source for her. The village needs a lead")
  expect reply.contains("NOT GUILTY") and not reply.contains("PROVED")
}

test "Midsummer can be won with nobody called, and then Wilf isn't heard of" {
  var game = open_at(midsummer)
  judgment = judgment_in(say(edit game, "{leaning_on_posy}, a 10, o 10 g, rest"))
  expect judgment.contains("NOT GUILTY")
  expect not judgment.contains("Wilf") and not judgment.contains("Geese don't wag")
}

test "a call that runs into tea is heard, and the Beadle rises only once" {
  var game = open_at(midsummer)
  expect say(edit game, "{leaning_on_posy}, o 1 s").contains("Overruled.")
  expect say(edit game, "a 1, p 1").contains("[2 minutes until tea]")

  reply = say(edit game, "call wilf")
  expect reply.contains("Geese don't wag") and reply.contains("The hearing is over.")
  expect beadle_says(reply) == turn_after_wilf
  expect reply.contains("NOT GUILTY") and reply.contains("the vicar's spaniel")
  expect not reply.contains("could have been won")

  before = copy game
  further = say(edit game, each("rest", "call wilf"))
  expect further.starts_with("Judgment has been given") and not further.contains("Beadle")
  expect game == before
}

test "at Michaelmas the alibi survives the Beadle while its footing stands" {
  var game = open_at(michaelmas)
  expect say(edit game, michaelmas_defense).contains("[1 minute until tea]")
  reply = say(edit game, "rest")
  expect beadle_says(reply) == ["Statement 14. How do you know that"]
  expect reply.contains("NOT GUILTY")
}

test "at Michaelmas his question topples an alibi whose footing was struck" {
  var game = open_at(michaelmas)
  reply = say(edit game, "{michaelmas_defense}, o 1 h")
  expect reply.contains("Upheld.") and reply.contains("The hearing is over.")
  expect beadle_says(reply) == ["Statement 14. How do you know that"]
  expect reply.contains("Down goes statement 14, which Posy Tuck built on statement 1.")
  expect reply.contains("2 sources against her, and no source for her. The village has the lead")
  expect reply.contains("GUILTY on 1 of the 3 counts. She will attend matins")
}

test "at Christmas he has a peppermint after his first strike, and bows after his second" {
  var game = open_at(christmas)
  (first, some(second)) = say(edit game, "call nat, rest").cut_text("Statement 15 is stale news.")
    else panic("Old Nat's statement stands")
  expect first.contains("Objection! Statement 14 is pure guesswork.")
  expect first.contains("Strike it out.\" The Beadle permits himself a peppermint.")
  expect second.contains("Strike it out.\" The Beadle bows to the gallery.")
}

test "at Lady Day nobody waits, and the Beadle has nothing to ask" {
  var game = open_at(lady_day)
  expect say(edit game, "witnesses").starts_with("Nobody is waiting outside. [40 minutes")
  expect say(edit game, "call wilf").contains("that name. Nobody is waiting outside. [40 minutes")
  reply = say(edit game, "a 3, a 4, a 2, p 2, o 2 b, a 5, o 5 g, a 6, o 6 h, rest")
  expect beadle_says(reply) == ["I have nothing to ask"] and reply.contains("NOT GUILTY")
}

test "the tally warns of the Beadle until he has spoken, and never at Lady Day" {
  var game = open_at(midsummer)
  expect say(edit game, "call wilf")
    .contains("2 for her. She would be convicted. The Beadle is yet to")
  expect not say(edit game, "rest").contains("yet to speak")
  expect not say(edit game, "record").contains("yet to speak")

  game = open_at(lady_day)
  for line in "a 3, a 4, a 2, p 2, o 2 b, a 5, o 5 g, a 6, o 6 h, rest".split(',') {
    expect not say(edit game, line).contains("yet to speak")
      and not say(edit game, "r").contains("Beadle")
  }
}
