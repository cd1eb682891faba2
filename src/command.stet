// Reads what the player types.
import ./record { Ground }
import ./trial { Move }
import ./village { Villager }

pub type Command =
  | move(Move)
  | record
  | notes
  | witnesses
  | hint
  | help
  | undo
  | rest
  | again
  | next
  | next_trial
  | quit

// Why a line isn't a command. One with two numbers, or two grounds, counts as having none.
pub type Mistake =
  | unknown
  | question_without_number
  | objection_without_number
  | objection_without_ground
  | objection_with_stray_word
  | call_without_name

// These are skipped, so that "I object to statement 3 as hearsay!" is understood.
const fillers: List<Text> = ["i", "to", "as", "on", "about", "statement", "the", "my"]
const separators = ascii_set(" \t\r.,:;!\"")
const endings = ascii_set_where(c => separators.has(c) or c == '?')

pub fn parse(line: Str) -> Command {
  // What can't be undone is never done for a question.
  claim if succeeds and line.ends_with("?") {
    result is not :rest | :again | :next | :next_trial | :undo | :quit
  }

  lowered = line.trim_end_chars(endings).lower_ascii()
  is_question = line[lowered.size..].has('?')
  typed = lowered.split_in(separators).filter(word => not word.is_empty())
  if not is_question and final_command(typed.join(" ")) is some(order) { return order }

  words = typed.filter(word => not fillers.has(word))
  match words[..] {
    ["ask" | "a", number] if position(number) is some(at) => :move(:ask(at))
    ["press" | "p", number] if position(number) is some(at) => :move(:press(at))
    ["object" | "objection" | "o", ..] => :move(objection(words[1..]))
    ["call", ..] => :move(:call(named_villager(words[1..].join(" "))))
    ["ask" | "a" | "press" | "p", ..] => fail Mistake.question_without_number
    ["record" | "r"] => :record
    ["notes" | "n"] => :notes
    ["witnesses"] => :witnesses
    ["hint" | "goose"] => :hint
    ["help" | "rules"] => :help
    // A question mark with nothing but fillers asks for help. If it closed the line, it was trimmed
    // off above. If a filler follows it, as in "? the", it's still here as a word.
    [] if is_question => :help
    ["?"] => :help
    else => fail Mistake.unknown
  }
}

// These can't be undone, so no filler is skipped: "next statement" doesn't ask for the next trial.
fn final_command(phrase: Str) -> Command? {
  match phrase.trim_prefix("i ") {
    "rest" | "rest case" | "rest my case" | "rest the case" => :rest
    "undo" => :undo
    "again" => :again
    "next" => :next
    "next trial" => :next_trial
    "quit" | "exit" => :quit
    else => none
  }
}

// Takes one number and one ground, in either order, and nothing else.
fn objection(words: [Str]) -> Move {
  [ground] = words.filter_map(word => named_ground(word)) else fail Mistake.objection_without_ground
  [at] = words.filter_map(word => position(word)) else fail Mistake.objection_without_number
  if words.size > 2 { fail Mistake.objection_with_stray_word }
  :object(at, ground)
}

// The player counts from 1.
fn position(word: Str) -> Size? {
  number = try word.to_int()
  if number < 1 { return none }
  Size.of(number - 1)
}

// Any beginning of a ground's name will do, since each has its own first letter.
fn named_ground(word: Str) -> Ground? {
  Ground.all.first_where(ground => ground.name.starts_with(word))
}

fn named_villager(name: Str) -> Villager {
  Villager.all.first_where(
    person => person.short_name.equals_no_case_ascii(name)
      or person.title.equals_no_case_ascii(name)
  ) else fail Mistake.call_without_name
}
