import ./helpers { lady_day_after, unwrapped }

// What's told of `move` in the Lady Day trial, after the earlier moves.
fn told(earlier: [Move], move: Move) -> Text {
  var out = Page(), hearing = lady_day_after(earlier)
  play(edit out, edit hearing, move)
  unwrapped(out)
}

test "uncovering a repeater lowers the tally" {
  text = told([], :ask(2))
  expect text.starts_with("You: \"How do you know that, Mr Tuck?\" Mr Tuck: \"Well,")
  expect text.contains("The clerk notes that Mr Tuck had it from Mrs Pell, statement 2.")
  expect text.contains("Count 1: 5 sources against her")
}

test "a tally that hasn't moved isn't given again" {
  expect not told([], :ask(5)).contains("Count 1")
}

test "an upheld objection gives its reason, and names what topples" {
  text = told([:ask(1), :ask(2), :ask(3), :press(1)], :object(1, :blind))
  expect text.contains("Upheld.") and text.contains("and admits that the shutters were closed.")
  expect text.contains("Down goes statement 3, which Mr Tuck built on statement 2.")
  expect text.contains("Down goes statement 4, which Reverend Mole built on statement 3.")
  expect not text.contains("Down goes statement 2")
}

test "a question can topple a statement whose footing has gone" {
  expect told([:ask(1), :press(1), :object(1, :blind)], :ask(2)).contains("Down goes statement 3")
}

test "an early objection is overruled in words that give nothing away" {
  at = each(0..6)
  witness = lady_day_after([]).record.entries[at].statement.witness.title
  expect told([], :object(at, each(Ground.all))).ends_with(
    "Overruled. Nobody has asked {witness} how they know. I rule on what I have heard.\""
  )
}

test "an overruled objection says what's missing" {
  expect told([:ask(1)], :object(1, :blind)).contains("I have not heard where Mrs Pell was")
  expect told([:ask(0), :press(0)], :object(0, :blind)).contains("nothing against the view")
  expect told([:ask(0), :press(0)], :object(0, :stale)).contains("the very day")
}

test "a repeated question is read back" {
  expect told([:ask(4)], :ask(4)).contains("reads it back. 5. Colonel Bragg: \"Didn't see it.")
}
