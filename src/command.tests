import ./helpers { lady_day, unwrapped }
import ./refusal { advice_for }
import ./session { open_at, say }

// The words that are left once "I ... my case" is taken off the ends of a line.
fn without_formalities(line: Str) -> Text {
  var bare = unwrapped(line)
  for ending in [" my case", " the case", " case"] { bare = copy bare.trim_suffix(ending) }
  bare.trim_prefix("i ")
}

type Reading = understood(Command) | refused(Mistake)

fn reading(line: Str) -> Reading {
  :understood(parse(line)) catch mistake { :refused(mistake) }
}

expect parse("ask 1") == :move(:ask(0))
expect parse("  P 12 ") == :move(:press(11))
expect parse("I object to statement 3 as hearsay!") == :move(:object(2, :hearsay))
expect parse("I rest my case.") == :rest
expect parse("r") == :record

test "each word and its short forms give their own command" {
  for verb in ["ask", "a"] { expect parse("{verb} 2") == :move(:ask(1)) }
  for verb in ["press", "p"] { expect parse("{verb} 2") == :move(:press(1)) }
  for verb in ["object", "objection", "o"] {
    expect parse("{verb} 2 stale") == :move(:object(1, :stale))
  }

  for line in ["record", "r"] { expect parse(line) == :record }
  for line in ["notes", "n"] { expect parse(line) == :notes }
  expect parse("witnesses") == :witnesses
  for line in ["hint", "goose"] { expect parse(line) == :hint }
  for line in ["help", "rules", "?", " ? ", "?!"] { expect parse(line) == :help }
  for line in ["rest", "I rest", "rest my case", "Rest the case!"] { expect parse(line) == :rest }
  expect parse("again") == :again and parse("Next!") == :next
  for line in ["next trial", " Next  trial! "] { expect parse(line) == :next_trial }
  for line in ["undo", "UNDO", " Undo! ", "I undo"] { expect parse(line) == :undo }
  for line in ["quit", "exit", "I quit"] { expect parse(line) == :quit }
}

test "every ground can be given by its name or its first letter" {
  ground = each(Ground.all)
  expect parse("object 4 {ground.name}") == :move(:object(3, ground))
  expect parse("o 4 {ground.name[..1]}") == :move(:object(3, ground))
}

test "a question needs exactly one statement's number" {
  number = each("", "0", "-1", "two", "1 2", "1.5", "9223372036854775807", "99999999999999999999")
  expect parse("ask {number}") fails :question_without_number
}

test "an objection needs exactly one ground" {
  expect parse("object 2 {each("", "rudeness", "hearsay stale")}") fails :objection_without_ground
  expect parse("object 2 not hearsay") fails :objection_with_stray_word
}

test "an objection's parts come in any order, and the advice asks for the one that's lacking" {
  verb = each("object", "objection", "o", "I object to")
  ground = each(Ground.all)
  named = each(ground.name, ground.name[..1], "as {ground.name}")
  (number, reason, lacking) = each<(Text, Text, Text?)>(
    ("3", named, none),
    (each("", "0", "-1", "three", "3 4"), named, "Which statement?"),
    ("3", each("", "rudeness", "4", "hearsay stale"), "On which ground"),
  )

  order = parse(each("{verb} {number} {reason}", "{verb} {reason} {number}")) catch mistake {
    expect lacking is some(question) and advice_for(mistake).starts_with(question)
    expect advice_for(mistake).ends_with("object 2 hearsay")
    return
  }

  expect lacking is none and order == :move(:object(2, ground))
}

test "anything else isn't understood" {
  expect parse(each("", "the", "rest 2", "quit it", "gänse")) fails :unknown
}

test "undo has to be all that the line says" {
  word = each(fillers.filter(filler => filler != "i") + ["5", "undo", "case"])
  expect parse(each("undo {word}", "{word} undo")) fails :unknown
}

test "a line can end the hearing or throw it away only if it says nothing else" {
  vocabulary = fillers + ["", "2", "case", "rest", "again", "next", "trial", "quit", "exit"]
  pairs = vocabulary.flat_map(first => vocabulary.map(second => "{first} {second}"))
  for line in pairs.flat_map(start => pairs.map(end => "{start} {end}")) {
    order = parse(line) catch _ { continue }
    if order == :next_trial { expect without_formalities(line) == "next trial" }
    if order is :rest | :again | :next | :quit {
      expect without_formalities(line) is "rest" | "again" | "next" | "quit" | "exit"
    }
  }
}

test "everyone can be called by their own title or short name, in capitals or not" {
  person = each(Villager.all)
  name = each(person.title, person.short_name)
  expect parse("call {each(copy name, name.lower_ascii(), name.upper_ascii())}")
    == :move(:call(person))
}

test "a call needs exactly one name" {
  expect parse("call {each("", "nobody", "12", "wil", "wilf posy")}") fails :call_without_name
}

test "a closing question mark changes nothing, except that it stops what can't be undone" {
  ending = each("?", " ?", "??", "?!", "!? ", "?\"\r")
  vocabulary: List<Text> = [
    "", "I", "the", "2", "hearsay", "Dr", "Fenn", "ask", "p", "object", "call", "record", "notes",
    "witnesses", "hint", "help", "rest", "case", "again", "next", "trial", "undo", "quit", "exit",
  ]
  pairs = vocabulary.flat_map(first => vocabulary.map(second => "{first} {second}"))
  for line in pairs.flat_map(start => vocabulary.map(last => "{start} {last}")) {
    // With nothing else to it, it may be the question mark that asks for help.
    if line.words().all(word => word is "I" | "the") { continue }

    expect reading(line + ending) == match reading(line) {
      :understood(:rest | :again | :next | :next_trial | :undo | :quit) => :refused(:unknown)
      plain => plain
    }
  }
}

test "a question mark with nothing but fillers asks for help, whichever comes first" {
  expect parse(each("the?", "I ?", "? the", "? the?")) == :help
}

test "a question mark anywhere else isn't punctuation" {
  expect parse(each("ask? 2", "?ask 2", "? rest", "next? trial")) fails :unknown
  expect parse("ask 1?2") fails :question_without_number
}

// In a whole game.

test "a line about a statement doesn't end the hearing or throw it away" {
  var game = open_at(lady_day)
  _ = say(edit game, "ask 5, object 5 guesswork")

  before = copy game
  _ = say(edit game, each("next statement", "the statement again", "on to the rest"))
  expect game.phase == :sitting and game.position == lady_day
  expect game.hearing.record == before.hearing.record
}

test "an objection's ground may come first, and alone it gets asked for its number" {
  var game = open_at(lady_day)
  _ = say(edit game, "ask 3")
  advice = say(edit game, "object hearsay")
  expect advice.starts_with("Which statement?") and advice.contains("as in: object 2 hearsay")
  expect advice.contains("[39 minutes")

  ruling = say(edit game, "object hearsay 3")
  expect ruling.contains("Upheld.") and ruling.contains("[34 minutes")
}

test "an objection with a stray word, or with nothing, is asked for its ground" {
  var game = open_at(lady_day)
  _ = say(edit game, "a 3")
  for line in ["object 3 hearsay please", "object"] {
    reply = say(edit game, line)
    expect reply.starts_with("On which ground") and reply.contains("[39 minutes")
  }

  opening = say(edit game, "I next trial!")
  expect opening.starts_with("MIDSUMMER") and opening.contains("[35 minutes")
}

test "a question may end in a question mark, but what can't be undone may not" {
  var game = open_at(lady_day)
  expect say(edit game, "ask 3?").contains("[39 minutes")

  before = copy game
  for line in ["undo?", "rest?", "next trial?"] {
    expect say(edit game, line).starts_with("The magistrate does not follow you.")
      and game == before
  }

  expect say(edit game, "?").starts_with("You speak for the goose.")
  expect say(edit game, "object hearsay, object hearsay 3").contains("[34 minutes")
}
