import ./trial { Move }
import ./village { Villager }

type Number = Int where 0 <= it <= 15

type Step =
  | ask(Number)
  | press(Number)
  | object(Number, Ground)
  | examine(Number, Ground)  // All three in turn, so that objections are often upheld.
  | call(Villager)
  | word(Word)
  | anything(Text)

type Word = record | notes | witnesses | hint | help | rest | again | next

fn Step.lines(self) -> List<Text> {
  match self {
    :ask(number) => ["ask {number}"]
    :press(number) => ["press {number}"]
    :object(number, ground) => ["object {number} {ground.name}"]
    :examine(number, ground) => ["a {number}", "p {number}", "o {number} {ground.name}"]
    :call(person) => ["call {person.short_name}"]
    :word(word) => [word.name]
    :anything(text) => [text]
  }
}

fn flattened(text: Str) -> Text { text.words().list().join(" ") }

test "whatever is typed, lines fit, and no answer is shown before it's asked for" (
  first: u8,
  steps: List<Step>,
) {
  var opening = Page()
  var game = open_trial(edit opening, Int(first) % docket.trials.size)
  for line in steps.flat_map(step => step.lines()) {
    var out = Page()
    game.respond(edit out, line)
    expect out.lines.all(row => row.char_count() <= 76)

    shown = flattened(out.lines.join(" "))
    for at, entry in game.hearing.record.entries {
      testimony = game.hearing.testimony[at]
      if entry.basis is none { expect not shown.contains(flattened(testimony.answer)) }
      if entry.particulars is none and testimony.when_pressed is some(more) {
        expect not shown.contains(flattened(more.answer))
      }
    }

    for given in game.hearing.trial.waiting {
      if game.hearing.find_called(given.statement.witness) is not none { continue }
      expect not shown.contains(flattened(given.answer))
      if given.when_pressed is some(more) { expect not shown.contains(flattened(more.answer)) }
    }
  }
}

test "every objection to every fully questioned statement is ruled on as scripted" {
  which = each(0..docket.trials.size)
  var opening = Page()
  var questioned = open_trial(edit opening, which)
  size = questioned.hearing.record.entries.size
  for number in 1..=size {
    for verb in ["ask", "press"] { questioned.respond(edit opening, "{verb} {number}") }
  }

  // Each statement's one good ground, by its first letter, as read from the witnesses' answers.
  answer_key = ["-bhhgh", "-bh-sh--hgh", "hhh-g--bhs----"][which]
  expect answer_key.size == size
  for at in 0..size {
    for ground in Ground.all {
      var game = copy questioned, out = Page()
      game.respond(edit out, "object {at + 1} {ground.name}")
      ruling = if answer_key[at] == ground.name[0] { "Upheld." } else { "Overruled." }
      expect out.lines.any(row => row.contains(ruling))
    }
  }
}

// The moves that a step's lines stand for. There's no statement 0.
fn Step.moves(self) -> List<Move> {
  match self {
    :ask(number) if number > 0 => [:ask(number - 1)]
    :press(number) if number > 0 => [:press(number - 1)]
    :object(number, ground) if number > 0 => [:object(number - 1, ground)]
    :examine(number, ground) if number > 0 => [
      :ask(number - 1),
      :press(number - 1),
      :object(number - 1, ground),
    ]
    :call(person) => [:call(person)]
    else => []
  }
}

test "each typed move is played once, until tea" (first: u8, steps: List<Step>) {
  var out = Page()
  var game = open_trial(edit out, Int(first) % docket.trials.size)
  var hearing = Hearing(docket.trials[Int(first) % docket.trials.size])
  for step in steps.filter(step => step is not :word(_) | :anything(_)) {
    for line in step.lines() { game.respond(edit out, line) }
    for move in step.moves() {
      if hearing.minutes_left > 0 { _ = hearing.play(move) }
    }

    expect game.hearing == hearing
    expect game.phase == if hearing.minutes_left > 0 { :sitting } else { :judged }
  }
}

test "the epilogue is told only once she's cleared of every count" {
  var opening = Page(), out = Page()
  var game = open_trial(edit opening, each(0..docket.trials.size))
  trial = copy game.hearing.trial
  is_complete = each(true, false)
  for move in trial.defense[..trial.defense.size - if is_complete { 0 } else { 1 }] {
    _ = game.hearing.play(move)
  }

  game.respond(edit out, "rest")
  shown = flattened(out.lines.join(" "))
  expect shown.contains("I find the goose NOT GUILTY") == is_complete
  expect shown.contains(flattened(trial.epilogue)) == is_complete
  expect shown.contains("It could have been won.") == not is_complete
}

// The reply to `line` at the start of the trial at this position in the docket.
fn first_reply(position: Size, line: Str) -> Text {
  var opening = Page(), out = Page()
  var game = open_trial(edit opening, position)
  game.respond(edit out, line)
  flattened(out.lines.join(" "))
}

test "the game opens with the grounds and the statements" {
  var out = Page()
  _ = start(edit out)
  shown = flattened(out.lines.join(" "))
  for ground in Ground.all { expect shown.contains("{ground.name} {ground.meaning}") }
  for given in docket.trials[0].testimony { expect shown.contains(given.statement.words) }
}

test "each command that only reads, and each mistake, gets its own reply" {
  expect first_reply(0, "record").starts_with("COUNT 1:")
  expect first_reply(0, "notes").starts_with("You have asked nothing yet.")
  expect first_reply(0, "hint").starts_with("Marjorie stares at Mrs Pell.")
  expect first_reply(0, "help").starts_with("You speak for the goose.")
  expect first_reply(0, "honk").starts_with("The magistrate does not follow you.")
  expect first_reply(0, "ask").starts_with("Which statement?")
  expect first_reply(0, "object 1").starts_with("On which ground")
}

test "the next trial is offered only if there is one" {
  position = each(0..docket.trials.size)
  expect first_reply(position, "rest").contains("[The court has risen] next")
    == (position + 1 < docket.trials.size)
}

test "a line about a statement doesn't end the hearing or throw it away" {
  var out = Page()
  var game = open_trial(edit out, 0)
  for line in ["ask 5", "object 5 guesswork"] { game.respond(edit out, line) }

  before = copy game
  game.respond(edit out, each("next statement", "the statement again", "on to the rest"))
  expect game.phase == :sitting and game.position == 0
  expect game.hearing.record == before.hearing.record
}

fn open_at(position: Size) -> Session {
  var opening = Page()
  open_trial(edit opening, position)
}

// Types lines that are separated by commas, and returns the reply to the last of them.
fn Session.say(edit self, lines: Str) -> Text {
  var out = Page()
  for line in lines.split(',') {
    out = Page()
    @respond(edit out, line)
  }

  flattened(out.lines.join(" "))
}

const lady_day = 0
const midsummer = 1

test "Wilf waits at Midsummer, and can be called once in each hearing" {
  var game = open_at(midsummer)
  expect game.say("witnesses").contains(
    `Wilf Wilf Tuck, aged nine, on count 2: "It wasn't the goose. Geese don't wag." To bring`
  )
  expect game.say("call nobody").starts_with("Call whom?")
  expect game.say("ask 12").starts_with("The statements are numbered from 1 to 11. [35 minutes")
  expect game.say("record").contains("Count 2: 5 sources against her, 1 for her.")

  called = game.say("call wilf")
  expect called.contains("statement 12") and called.contains("[32 minutes")
  expect called.contains("Count 2: 5 sources against her, 2 for her.")
  expect game.say("call WILF").contains("already been called") and game.hearing.minutes_left == 32
  expect game.say("witnesses").starts_with("Nobody is waiting outside.")

  asked = game.say("ask 11")
  expect asked.contains("Count 2: 5 sources against her, 1 for her.")
  expect asked.contains("[31 minutes")

  expect game.say("again, witnesses").contains("Wilf") and game.hearing.record.entries.size == 11
}

test "calling is offered only while somebody is waiting" {
  expect first_reply(midsummer, "notes").contains("object, witnesses, call, record")
  expect first_reply(midsummer, "call wilf").contains("object, record")
  expect first_reply(lady_day, "notes").contains("object, record")
}
