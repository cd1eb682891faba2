import ./helpers { lady_day_after, unwrapped }
import ./trial { Move }

fn record_after(moves: [Move]) -> Text {
  var out = Page()
  write_record(edit out, lady_day_after(moves))
  unwrapped(out)
}

fn notes_after(moves: [Move]) -> Text {
  var out = Page()
  write_notes(edit out, lady_day_after(moves))
  unwrapped(out)
}

test "the record gives no source away before it's asked for" {
  text = record_after([])
  expect text.contains("1. Mr Bannock, the baker: \"I ran, and that goose ran behind me.\" 2.")
  expect not text.contains("[")
  expect text.ends_with("Count 1: 6 sources against her, 0 for her. She would be convicted.")
}

test "the record marks what's known, struck and fallen" {
  text = record_after([:ask(0), :ask(1), :ask(2), :ask(5), :press(1), :object(1, :blind)])
  expect text.contains("[claims to have seen it, and can be pressed]")
  expect text.contains(
    "2. [STRUCK as blind] Mrs Pell 3. [FALLEN] Mr Tuck, who had it from Mrs Pell"
  )
  expect text.contains("[had it from Jem Dray, who is not in court]")
}

test "the notes have only the answers that were given" {
  expect notes_after([]).contains("asked nothing yet")
  expect notes_after([:ask(1)])
    == "2. Mrs Pell: \"I saw it for myself. Very little gets past me, sealed or otherwise.\""
  expect notes_after([:ask(1), :press(1)]).contains("The shutters were closed")
}
