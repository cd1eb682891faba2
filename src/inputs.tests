// What a player might type, for tests that generate a game.
import ./record { Ground }
import ./trial { Move }
import ./village { Villager }

pub type Number = Int where 0 <= it <= 19

pub type Input =
  | ask(Number)
  | press(Number)
  | object(Number, Ground)
  | examine(Number, Ground)  // All three in turn, so that objections are often upheld.
  | call(Villager)
  | word(Word)
  | anything(Text)

pub type Word = record | notes | witnesses | hint | help | undo | rest | again | next | next_trial

pub fn Input.lines(self) -> List<Text> {
  match self {
    :ask(number) => ["ask {number}"]
    :press(number) => ["press {number}"]
    :object(number, ground) => ["object {number} {ground.name}"]
    :examine(number, ground) => ["a {number}", "p {number}", "o {number} {ground.name}"]
    :call(person) => ["call {person.short_name}"]
    :word(word) => [word.name.replace("_", " ")]
    :anything(text) => [text]
  }
}

// The moves that an input's lines stand for. There's no statement 0.
pub fn Input.moves(self) -> List<Move> {
  match self {
    :ask(number) if number > 0 => [:ask(number - 1)]
    :press(number) if number > 0 => [:press(number - 1)]
    :object(number, ground) if number > 0 => [:object(number - 1, ground)]
    :examine(number, ground) if number > 0 => [
      :ask(number - 1),
      :press(number - 1),
      :object(number - 1, ground),
    ]
    :call(person) => [:call(person)]
    else => []
  }
}
