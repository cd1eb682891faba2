expect parse("ask 1") == :move(:ask(0))
expect parse("  P 12 ") == :move(:press(11))
expect parse("I object to statement 3 as hearsay!") == :move(:object(2, :hearsay))
expect parse("I rest my case.") == :rest
expect parse("r") == :record

test "each word and its short forms give their own command" {
  expect parse("{each("ask", "a")} 2") == :move(:ask(1))
  expect parse("{each("press", "p")} 2") == :move(:press(1))
  expect parse("{each("object", "objection", "o")} 2 stale") == :move(:object(1, :stale))
  expect parse(each("record", "r")) == :record
  expect parse(each("notes", "n")) == :notes
  expect parse(each("hint", "goose")) == :hint
  expect parse(each("help", "rules", "?")) == :help
  expect parse(each("quit", "exit")) == :quit
}

test "every ground can be given by its name or its first letter" {
  ground = each(Ground.all)
  expect parse("object 4 {ground.name}") == :move(:object(3, ground))
  expect parse("o 4 {ground.name[..1]}") == :move(:object(3, ground))
}

test "a question needs exactly one statement's number" {
  number = each("", "0", "-1", "two", "1 2", "1.5", "9223372036854775807", "99999999999999999999")
  expect parse("ask {number}") fails :no_number
}

test "an objection needs exactly one ground" {
  expect parse("object 2 {each("", "rudeness", "hearsay stale")}") fails :no_ground
}

test "anything else isn't understood" {
  expect parse(each("", "the", "rest 2", "quit it", "gänse")) fails :unknown
}
