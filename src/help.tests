import ./helpers { lady_day }
import ./session { open_at, say }

test "the help explains calling and the Beadle's turn" {
  var game = open_at(lady_day)
  help = say(edit game, "help")
  expect help.contains("witnesses see who waits") and help.contains("entered (3 minutes)")
  expect help.contains("the Beadle has his turn")
}

test "the help explains undo" {
  var game = open_at(lady_day)
  help = say(edit game, "help")
  expect help.contains("undo take back your last question or objection (once)")
  expect help.contains("You get its minutes back") and help.contains("put a statement out")
}

test "the help explains next and next trial" {
  var game = open_at(lady_day)
  help = say(edit game, "help")
  expect help.contains("next go on to the next trial, unless you have used minutes")
  expect help.contains("next trial go on at any time, leaving this one unfinished")
}
