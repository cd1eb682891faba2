// Reads what the player types.
import ./record { Ground }
import ./trial { Move }
import ./village { Villager }

pub type Command =
  | move(Move)
  | record
  | notes
  | witnesses
  | hint
  | help
  | undo
  | rest
  | again
  | next
  | next_trial
  | quit

pub table Mistake | advice: Str {
  unknown         | "The magistrate does not follow you. Type help for what you can say."
  no_number       | "Which statement? Give one number, as in: ask 2"
  no_ground       | "On which ground: hearsay, guesswork, blind or stale? As in: object 2 hearsay"
  no_name         | "Call whom?"
}

// These are skipped, so that "I object to statement 3 as hearsay!" is understood.
const fillers: List<Text> = ["i", "to", "as", "on", "about", "statement", "the", "my"]
const separators = ascii_set(" \t\r.,:;!\"")

pub fn parse(line: Str) -> Command {
  lowered = line.lower_ascii()
  typed = lowered.split_in(separators).filter(word => not word.is_empty())
  if final_command(typed.join(" ")) is some(order) { return order }

  words = typed.filter(word => not fillers.has(word))
  match words[..] {
    ["ask" | "a", number] => :move(:ask(position(number)))
    ["press" | "p", number] => :move(:press(position(number)))
    ["object" | "objection" | "o", number, ground] =>
      :move(:object(position(number), named_ground(ground)))
    ["call", ..] => :move(:call(named_villager(words[1..].join(" "))))
    ["object" | "objection" | "o", ..] => fail Mistake.no_ground
    ["ask" | "a" | "press" | "p", ..] => fail Mistake.no_number
    ["record" | "r"] => :record
    ["notes" | "n"] => :notes
    ["witnesses"] => :witnesses
    ["hint" | "goose"] => :hint
    ["help" | "rules" | "?"] => :help
    else => fail Mistake.unknown
  }
}

// These can't be undone, so no filler is skipped: "next statement" doesn't ask for the next trial.
fn final_command(phrase: Str) -> Command? {
  match phrase.trim_prefix("i ") {
    "rest" | "rest case" | "rest my case" | "rest the case" => :rest
    "undo" => :undo
    "again" => :again
    "next" => :next
    "next trial" => :next_trial
    "quit" | "exit" => :quit
    else => none
  }
}

// The player counts from 1.
fn position(word: Str) -> Size {
  number = word.to_int() else fail Mistake.no_number
  if number < 1 { fail Mistake.no_number }
  Size.of(number - 1) else fail Mistake.no_number
}

// Any beginning of a ground's name will do, since each has its own first letter.
fn named_ground(word: Str) -> Ground {
  Ground.all.first_where(ground => ground.name.starts_with(word)) else fail Mistake.no_ground
}

fn named_villager(name: Str) -> Villager {
  Villager.all.first_where(
    person => person.short_name.equals_no_case_ascii(name)
      or person.title.equals_no_case_ascii(name)
  ) else fail Mistake.no_name
}
