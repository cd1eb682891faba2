import ./beadle { beadle_says }
import ./helpers { christmas, lady_day, michaelmas, midsummer, plan_wins, text_of, unwrapped }
import ./inputs { Input }
import ./undo { expect_no_undo }

pub fn open_at(position: Size) -> Session {
  var opening = Page()
  open_trial(edit opening, position)
}

// Types one line, whatever is in it, and returns the reply as it's laid out.
pub fn enter(edit game: Session, line: Str) -> Page {
  var out = Page()
  game.respond(edit out, line)
  out
}

// Types lines that are separated by commas, and returns the text of the last reply.
pub fn say(edit game: Session, lines: Str) -> Text {
  var reply = Page()
  for line in lines.split(',') { reply = enter(edit game, line) }
  text_of(reply)
}

// Spends the undo without taking anything back, which no line can do.
pub fn spend_undo(edit game: Session) { game.undo = :spent }

test "whatever is typed, lines fit, and no answer is shown before it's asked for" (
  first: u8,
  inputs: List<Input>,
) {
  var game = open_at(Int(first) % docket.trials.size)
  for line in inputs.flat_map(input => input.lines()) {
    out = enter(edit game, line)
    expect out.lines.all(row => row.char_count() <= 76)

    shown = text_of(out)
    for at, entry in game.hearing.record.entries {
      testimony = game.hearing.testimony[at]
      if entry.basis is none { expect not shown.contains(unwrapped(testimony.answer)) }
      if entry.particulars is none and testimony.when_pressed is some(more) {
        expect not shown.contains(unwrapped(more.answer))
      }
    }

    for given in game.hearing.trial.waiting {
      if game.hearing.find_called(given.statement.witness) is not none { continue }
      expect not shown.contains(unwrapped(given.answer))
      if given.when_pressed is some(more) { expect not shown.contains(unwrapped(more.answer)) }
    }
  }
}

test "every objection to every fully questioned statement is ruled on as scripted" {
  which = each(0..docket.trials.size)
  var questioned = open_at(which)
  size = questioned.hearing.record.entries.size
  for number in 1..=size { _ = say(edit questioned, "ask {number}, press {number}") }

  // Each statement's one good ground, by its first letter, as read from the witnesses' answers.
  answer_key = ["-bhhgh", "-bh-sh--hgh", "hhh-g--bhs----", "-h---hh----ghg"][which]
  expect answer_key.size == size
  for at in 0..size {
    for ground in Ground.all {
      var game = copy questioned
      ruling = if answer_key[at] == ground.name[0] { "Upheld." } else { "Overruled." }
      expect say(edit game, "object {at + 1} {ground.name}").contains(ruling)
    }
  }
}

test "each typed move is played once, until tea" (first: u8, inputs: List<Input>) {
  var game = open_at(Int(first) % docket.trials.size)
  var hearing = Hearing(docket.trials[Int(first) % docket.trials.size])
  for input in inputs.filter(input => input is not :word(_) | :anything(_)) {
    for line in input.lines() { _ = enter(edit game, line) }
    for move in input.moves() {
      if hearing.minutes_left > 0 { _ = hearing.play(move) }
    }

    if hearing.minutes_left == 0 and not hearing.has_beadle_spoken { _ = hearing.hear_the_beadle() }
    expect game.hearing == hearing
    expect game.phase == if hearing.minutes_left > 0 { :sitting } else { :judged }
  }
}

test "the epilogue is told only once she's cleared of every count" {
  var game = open_at(each(0..docket.trials.size))
  trial = copy game.hearing.trial
  is_complete = each(true, false)
  for move in trial.defense[..trial.defense.size - if is_complete { 0 } else { 1 }] {
    _ = game.hearing.play(move)
  }

  shown = say(edit game, "rest")
  expect shown.contains("I find the goose NOT GUILTY") == is_complete
  expect shown.contains(unwrapped(trial.epilogue)) == is_complete
  expect shown.contains("It could have been won.") == not is_complete
}

test "the game opens with the grounds and the statements" {
  var out = Page()
  _ = start(edit out)
  shown = text_of(out)
  for ground in Ground.all { expect shown.contains("{ground.name} {ground.meaning}") }
  for given in docket.trials[lady_day].testimony { expect shown.contains(given.statement.words) }
}

test "each command that only reads, and each mistake, gets its own reply" {
  var game = open_at(lady_day)
  expect say(edit game, "record").starts_with("COUNT 1:")
  expect say(edit game, "notes").starts_with("You have asked nothing yet.")
  expect say(edit game, "hint").starts_with("Marjorie stares at Mrs Pell.")
  expect say(edit game, "help").starts_with("You speak for the goose.")
  expect say(edit game, "honk").starts_with("The magistrate does not follow you.")
  expect say(edit game, "ask").starts_with("Which statement?")
  expect say(edit game, "object 1").starts_with("On which ground")
}

test "the next trial is offered only if there is one" {
  position = each(0..docket.trials.size)
  var game = open_at(position)
  expect say(edit game, "rest").contains("[The court has risen] next")
    == (position + 1 < docket.trials.size)
}

test "Christmas follows Michaelmas, is the last trial, and is lost by resting at once" {
  var game = open_at(michaelmas)
  expect say(edit game, "next").starts_with("CHRISTMAS") and game.position == christmas
  expect say(edit game, "next").starts_with("That is all the charges there are.")
  expect say(edit game, "rest").contains("GUILTY on 3 of the 3 counts")
}

// The line that Marjorie's hint asks for. She doesn't name a ground, so this tries each on a copy.
fn Session.hinted_line(self) -> Text {
  var scratch = copy self
  advice = say(edit scratch, "hint")
  expect not advice.contains("start over")
  if advice.contains("You can rest") { return "rest" }
  if advice.cut_text("to call ").1 is some(name) { return "call {name.cut('.').0}" }

  tail = advice.cut_text("statement ").1 else panic("the hint names no statement")
  number = tail.split_in(ascii_set(" .,")).first() else panic("the hint has no number")
  if advice.contains("stares") { return "ask {number}" }
  if advice.contains("lowers her neck") { return "press {number}" }
  for ground in Ground.all {
    scratch = copy self
    line = "object {number} {ground.name}"
    ruling = say(edit scratch, line).cut_text("The hearing is over.").0
    if ruling.contains("Upheld.") { return line }
  }

  panic("no ground applies")
}

test "the hints win Christmas, and the same moves lose with one question too many" {
  var game = open_at(christmas), lines = List<Text>(), won = ""
  while game.phase == :sitting {
    line = game.hinted_line()
    won = say(edit game, line)
    lines.push(line)
  }

  expect lines.pop() == "rest" and lines.has("call Fenn")
  expect won.contains("NOT GUILTY") and won.contains("get down from the table")
  expect not won.contains("could not see")

  at = each(0..=lines.size)
  remedy = if at == lines.size { "type undo" } else { "start over" }
  lines.insert(at, "ask 8, press 8")
  _ = say(edit game, "again, {lines.join(",")}")
  expect game.phase == :sitting and say(edit game, "hint").contains(remedy)

  lost = say(edit game, "rest")
  expect beadle_says(lost)
    .has("Objection! Statement 16 is the word of a witness who could not see.")
  expect lost.contains("Dr Fenn was looking from the surgery window, and Miss Larch has told us")
  expect lost.contains(
    "On the Beadle's objection, I have struck out statements 14 (guesswork) and 16 (blind)."
  )
  expect lost.contains("GUILTY on 1 of the 3 counts. She will return the sixpence")
}

// Does as the hints say, expecting each to be a move with no warning. Returns the last reply.
fn Session.follow_the_hints(edit self) -> Text {
  var reply = ""
  while @phase == :sitting {
    expect not say(edit self, "hint").contains("undo")
    reply = say(edit self, @hinted_line())
  }

  reply
}

test "after two wasted objections, she wins by keeping one of hers for last" {
  (position, lines) = each((christmas, "o 4 h, o 4 h"), (midsummer, "o 1 h, o 1 h"))
  var game = open_at(position)
  expect say(edit game, lines).contains("[25 minutes")
  expect game.follow_the_hints().contains("NOT GUILTY")
}

// Expects the hint to say to type undo, and to suggest nothing else.
fn Session.expect_hint_to_undo(edit self) {
  advice = say(edit self, "hint").cut('[').0
  expect advice.contains("type undo") and not advice.bytes.any(byte => byte.is_digit())
  for word in ["statement", "call", "rest", "again", "start over"] {
    expect not advice.contains(word)
  }
}

test "she says to undo a slip that has spoiled her plan, and then wins" {
  (lines, minutes) = each(("a 8, p 8", 33), ("o 4 h, o 4 h, a 4", 24))
  var game = open_at(christmas)
  expect say(edit game, lines).contains("[{minutes} minutes")
  game.expect_hint_to_undo()
  expect say(edit game, "undo").contains("[{minutes + 1} minutes")
  expect game.follow_the_hints().contains("NOT GUILTY")
}

test "she says to start over if the slip is too far back, or undo would be refused" {
  (position, lines) = each(
    (christmas, "a 8, p 8, a 1"),
    (christmas, "a 4, undo, a 8, p 8"),
    (michaelmas, "a 1, a 2, o 1 h"),
  )
  var game = open_at(position)
  advice = say(edit game, "{lines}, hint")
  expect advice.contains("start over") and not advice.contains("undo")
  if position == michaelmas {
    expect_no_undo(edit game, "what has left the record never comes back")
  }
}

test "she doesn't spend the undo on a slip that her plan can afford" {
  var game = open_at(lady_day)
  advice = say(edit game, "o 1 h, hint")
  expect advice.contains("statement 2") and not advice.contains("undo")
}

// Expects the hint that a plain model gives. Unless that says to start over, obeying it has to win.
fn Session.expect_sound_hints(self) {
  var game = copy self, undone = copy self
  can_undo = say(edit undone, "undo").contains("is taken back.")
  if not plan_wins(@hearing) {
    if not (can_undo and plan_wins(undone.hearing)) {
      advice = say(edit game, "hint")
      expect advice.contains("start over") and not advice.contains("undo")
      return
    }

    game.expect_hint_to_undo()
    _ = say(edit game, "undo")
  }

  expect game.follow_the_hints().contains("NOT GUILTY")
}

test "after any slip, she says to undo exactly when only that saves her plan" {
  var game = open_at(each(0..docket.trials.size))

  // The slip is made at once, or when time is short, or when the undo is spent.
  _ = say(edit game, each("", "o 1 s, o 1 s", "a 1, undo"))
  number = each(1..=game.hearing.record.entries.size)
  _ = say(
    edit game,
    each("a {number}", "a {number}, p {number}", "o {number} h", "a {number}, o {number} h"),
  )
  game.expect_sound_hints()
}

// Before each input, some hints may be followed.
type Detours = List<(Streak, Input)> where it.size <= 6
type Streak = Int where 0 <= it <= 8

test "whatever is typed, a hint that doesn't say to start over leads to her acquittal" (
  first: u8,
  detours: Detours,
) {
  var game = open_at(Int(first) % docket.trials.size)
  for (streak, input) in detours {
    for _ in 0..streak {
      if game.phase == :sitting and plan_wins(game.hearing) {
        _ = say(edit game, game.hinted_line())
      }
    }

    for line in input.lines() { _ = enter(edit game, line) }
    if game.phase == :sitting { game.expect_sound_hints() }
  }
}

test "next is refused in the middle of a hearing, and next trial leaves it" {
  var game = open_at(lady_day)
  expect say(edit game, "a 3, a 4, a 2, p 2, o 2 b").contains("[31 minutes")

  before = copy game
  for _ in 0..2 {
    reply = say(edit game, "next")
    expect game == before
    expect reply.contains("can rest") and reply.contains("type next trial")
    expect reply.contains("[31 minutes")
  }

  expect say(edit game, "record").contains("2. [STRUCK as blind]")
  opening = say(edit game, "next trial")
  expect opening.starts_with("MIDSUMMER") and opening.contains("[35 minutes")
}

test "next goes on if none of my minutes are used, or judgment has been given" {
  var game = open_at(lady_day)
  lines = each("", "a 99, hint", "a 3, undo", "a 3, rest")
  expect say(edit game, "{lines}, {each("next", "next trial")}").starts_with("MIDSUMMER")
  expect game == open_at(midsummer)
}

test "no trial follows Christmas, however it's asked for" {
  var game = open_at(christmas)
  _ = say(edit game, "a 1")
  for line in ["next", "next trial"] {
    expect say(edit game, line)
      .starts_with("That is all the charges there are. For now. [34 minutes")
  }
}
