type Number = Int where 0 <= it <= 15

type Step =
  | ask(Number)
  | press(Number)
  | object(Number, Ground)
  | examine(Number, Ground)  // All three in turn, so that objections are often upheld.
  | word(Word)
  | anything(Text)

type Word = record | notes | hint | help | rest | again | next

fn Step.lines(self) -> List<Text> {
  match self {
    :ask(number) => ["ask {number}"]
    :press(number) => ["press {number}"]
    :object(number, ground) => ["object {number} {ground.name}"]
    :examine(number, ground) => ["a {number}", "p {number}", "o {number} {ground.name}"]
    :word(word) => [word.name]
    :anything(text) => [text]
  }
}

fn flattened(text: Str) -> Text { text.words().list().join(" ") }

test "whatever is typed, lines fit, and no answer is shown before it's asked for" (
  first: u8,
  steps: List<Step>,
) {
  var opening = Page()
  var game = open_trial(edit opening, Int(first) % docket.trials.size)
  for line in steps.flat_map(step => step.lines()) {
    var out = Page()
    game.respond(edit out, line)
    expect out.lines.all(row => row.char_count() <= 76)

    shown = flattened(out.lines.join(" "))
    for at, entry in game.hearing.record.entries {
      testimony = game.hearing.trial.testimony[at]
      if entry.basis is none { expect not shown.contains(flattened(testimony.answer)) }
      if entry.particulars is none and testimony.when_pressed is some(more) {
        expect not shown.contains(flattened(more.answer))
      }
    }
  }
}

test "every objection to every fully questioned statement is ruled on as scripted" {
  which = each(0..docket.trials.size)
  var opening = Page()
  var questioned = open_trial(edit opening, which)
  size = questioned.hearing.record.entries.size
  for number in 1..=size {
    for verb in ["ask", "press"] { questioned.respond(edit opening, "{verb} {number}") }
  }

  // Each statement's one good ground, by its first letter, as read from the witnesses' answers.
  answer_key = ["-bhhgh", "-bh-sh--hgh", "hhh-g--bhs----"][which]
  expect answer_key.size == size
  for at in 0..size {
    for ground in Ground.all {
      var game = copy questioned, out = Page()
      game.respond(edit out, "object {at + 1} {ground.name}")
      ruling = if answer_key[at] == ground.name[0] { "Upheld." } else { "Overruled." }
      expect out.lines.any(row => row.contains(ruling))
    }
  }
}
