import ./helpers { christmas, lady_day, michaelmas, midsummer, text_of, unwrapped }
import ./inputs { Input }
import ./record { Ground }

// Every test that plays a game does it with these. The tests of calling, the Beadle, undo, hints,
// the help and reading a line are each in the file for that subject.

pub fn open_at(position: Size) -> Session {
  var opening = Page()
  open_trial(edit opening, position)
}

// Types one line, whatever is in it, and returns the reply as it's laid out.
pub fn enter(edit game: Session, line: Str) -> Page {
  var out = Page()
  game.respond(edit out, line)
  out
}

// Types lines that are separated by commas, and returns the text of the last reply.
pub fn say(edit game: Session, lines: Str) -> Text {
  var reply = Page()
  for line in lines.split(',') { reply = enter(edit game, line) }
  text_of(reply)
}

// Spends the undo without taking anything back, which no line can do.
pub fn spend_undo(edit game: Session) { game.undo = :spent }

// Opening a game, and reading.

test "the game opens with the grounds and the statements" {
  var out = Page()
  _ = start(edit out)
  shown = text_of(out)
  for ground in Ground.all { expect shown.contains("{ground.name} {ground.meaning}") }
  for given in docket.trials[lady_day].openings { expect shown.contains(given.statement.words) }
}

test "each command that only reads, and each mistake, gets its own reply" {
  var game = open_at(lady_day)
  expect say(edit game, "record").starts_with("COUNT 1:")
  expect say(edit game, "notes").starts_with("You have asked nothing yet.")
  expect say(edit game, "hint").starts_with("Marjorie stares at Mrs Pell.")
  expect say(edit game, "help").starts_with("You speak for the goose.")
  expect say(edit game, "honk").starts_with("The magistrate does not follow you.")
  expect say(edit game, "ask").starts_with("Which statement?")
  expect say(edit game, "object 1").starts_with("On which ground")
}

// Playing a hearing to its end.

test "each typed move is played once, until tea" (first: u8, inputs: List<Input>) {
  var game = open_at(Int(first) % docket.trials.size)
  var hearing = Hearing(docket.trials[Int(first) % docket.trials.size])
  for input in inputs.filter(input => input is not :word(_) | :anything(_)) {
    for line in input.lines() { _ = enter(edit game, line) }
    for move in input.moves() {
      if hearing.minutes_left > 0 { _ = hearing.play(move) }
    }

    if hearing.minutes_left == 0 and not hearing.has_beadle_spoken { _ = hearing.hear_the_beadle() }
    expect game.hearing == hearing
    expect game.phase == if hearing.minutes_left > 0 { :sitting } else { :judged }
  }
}

test "every objection to every fully questioned statement is ruled on as scripted" {
  which = each(0..docket.trials.size)
  var questioned = open_at(which)
  size = questioned.hearing.record.entries.size
  for number in 1..=size { _ = say(edit questioned, "ask {number}, press {number}") }

  // Each statement's one good ground, by its first letter, as read from the witnesses' answers.
  answer_key = ["-bhhgh", "-bh-sh--hgh", "hhh-g--bhs----", "-h---hh----ghg"][which]
  expect answer_key.size == size
  for at in 0..size {
    for ground in Ground.all {
      var game = copy questioned
      ruling = if answer_key[at] == ground.name[0] { "Upheld." } else { "Overruled." }
      expect say(edit game, "object {at + 1} {ground.name}").contains(ruling)
    }
  }
}

test "whatever is typed, lines fit, and no answer is shown before it's asked for" (
  first: u8,
  inputs: List<Input>,
) {
  var game = open_at(Int(first) % docket.trials.size)
  for line in inputs.flat_map(input => input.lines()) {
    out = enter(edit game, line)
    expect out.lines.all(row => row.char_count() <= 76)

    shown = text_of(out)
    for at, entry in game.hearing.record.entries {
      testimony = game.hearing.testimony[at]
      if entry.basis is none { expect not shown.contains(unwrapped(testimony.answer)) }
      if entry.particulars is none and testimony.when_pressed is some(more) {
        expect not shown.contains(unwrapped(more.answer))
      }
    }

    for given in game.hearing.trial.waiting {
      if game.hearing.find_called(given.statement.witness) is not none { continue }
      expect not shown.contains(unwrapped(given.answer))
      if given.when_pressed is some(more) { expect not shown.contains(unwrapped(more.answer)) }
    }
  }
}

test "the epilogue is told only once she's cleared of every count" {
  var game = open_at(each(0..docket.trials.size))
  trial = copy game.hearing.trial
  is_complete = each(true, false)
  for move in trial.defense[..trial.defense.size - if is_complete { 0 } else { 1 }] {
    _ = game.hearing.play(move)
  }

  shown = say(edit game, "rest")
  expect shown.contains("I find the goose NOT GUILTY") == is_complete
  expect shown.contains(unwrapped(trial.epilogue)) == is_complete
  expect shown.contains("It could have been won.") == not is_complete
}

test "after the judgment there's no hint, but I can still read, and go on" {
  var game = open_at(midsummer)
  expect say(edit game, "a 2, rest, hint")
    .starts_with("Judgment has been given, and the court is at tea.")
  expect say(edit game, "help").starts_with("You speak for the goose.")

  notes = say(edit game, "notes")
  expect notes.starts_with("2. Colonel Bragg: \"{unwrapped(game.hearing.testimony[1].answer)}")
  expect notes.contains("11. Posy Tuck: \"{unwrapped(game.hearing.testimony[10].answer)}")

  opening = say(edit game, "next")
  expect opening.starts_with("MICHAELMAS") and opening.contains("[35 minutes")
}

// Going on to the next trial.

test "next goes on if none of my minutes are used, or judgment has been given" {
  var game = open_at(lady_day)
  lines = each("", "a 99, hint", "a 3, undo", "a 3, rest")
  expect say(edit game, "{lines}, {each("next", "next trial")}").starts_with("MIDSUMMER")
  expect game == open_at(midsummer)
}

test "next is refused in the middle of a hearing, and next trial leaves it" {
  var game = open_at(lady_day)
  expect say(edit game, "a 3, a 4, a 2, p 2, o 2 b").contains("[31 minutes")

  before = copy game
  for _ in 0..2 {
    reply = say(edit game, "next")
    expect game == before
    expect reply.contains("can rest") and reply.contains("type next trial")
    expect reply.contains("[31 minutes")
  }

  expect say(edit game, "record").contains("2. [STRUCK as blind]")
  opening = say(edit game, "next trial")
  expect opening.starts_with("MIDSUMMER") and opening.contains("[35 minutes")
}

test "the next trial is offered only if there is one" {
  position = each(0..docket.trials.size)
  var game = open_at(position)
  expect say(edit game, "rest").contains("[The court has risen] next")
    == (position + 1 < docket.trials.size)
}

test "Christmas follows Michaelmas, is the last trial, and is lost by resting at once" {
  var game = open_at(michaelmas)
  expect say(edit game, "next").starts_with("CHRISTMAS") and game.position == christmas
  expect say(edit game, "next").starts_with("That is all the charges there are.")
  expect say(edit game, "rest").contains("GUILTY on 3 of the 3 counts")
}

test "no trial follows Christmas, however it's asked for" {
  var game = open_at(christmas)
  _ = say(edit game, "a 1")
  for line in ["next", "next trial"] {
    expect say(edit game, line)
      .starts_with("That is all the charges there are. For now. [34 minutes")
  }
}
