import ./courtroom { told }
import ./helpers { hearing_after, lady_day, text_of }
import ./session { open_at, say }

// The reply to this mistake at Lady Day.
pub fn advice_for(mistake: Mistake) -> Text {
  var out = Page()
  write_mistake(edit out, hearing_after(lady_day, []), mistake)
  text_of(out)
}

test "a refusal says why" {
  expect told([], :ask(6)) == "The statements are numbered from 1 to 6."
  expect told([], :press(1)) == "First find out how the witness knows: ask 2"
  expect told([:ask(4)], :press(4)).starts_with("Only an eyewitness can be pressed")
  expect told([:ask(4), :object(4, :guesswork)], :object(4, :hearsay))
    == "Statement 5 is already out of the record."
}

test "a repeated question is read back" {
  expect told([:ask(4)], :ask(4)).contains("reads it back. 5. Colonel Bragg: \"Didn't see it.")
}

test "a struck witness's answers are read back, and a toppled statement can't be objected to" {
  var game = open_at(lady_day)
  expect say(edit game, "a 2, p 2, o 2 b").contains("[33 minutes")

  read_back = say(edit game, "p 2")
  expect read_back.contains("2. Mrs Pell: \"I saw it for myself.")
  expect read_back.contains("When pressed: \"At the post office window,")
  expect read_back.contains("[33 minutes")

  toppled = say(edit game, "a 3")
  expect toppled.contains("Down goes statement 3") and toppled.contains("[32 minutes")
  expect say(edit game, "o 3 h")
    .starts_with("Statement 3 is already out of the record. [32 minutes")
}
