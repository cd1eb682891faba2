import ./command { Command }
import ./docket
import ./helpers { christmas, hearing_after, lady_day, midsummer, text_of, unwrapped }
import ./inputs { Input }
import ./invented
import ./session { Session, enter, open_at, say, spend_undo }

// Makes these moves, and returns the undo as they leave it.
fn undo_after(edit hearing: Hearing, moves: [Move]) -> Undo {
  var undo = Undo.no_move_yet
  for move in moves {
    undo.prepare_for(hearing, move)
    _ = hearing.play(move)
  }

  undo
}

// Expects `undo` to be refused with this reason, and to change nothing.
pub fn expect_no_undo(edit game: Session, reason: Str) {
  before = copy game
  reply = say(edit game, "undo")
  expect reply.contains(reason) and not reply.contains("taken back")
  expect game == before
}

// A plain model of undo, which goes by the lines that were typed, and never undoes anything.
type Diary {
  position: Size,
  lines: List<Text> = [],  // Those that took time or ended the hearing, and weren't taken back.
  is_spent: Bool = false,
}

fn replayed(position: Size, lines: [Text]) -> Session {
  var game = open_at(position)
  for line in lines { _ = enter(edit game, line) }
  game
}

fn statements_out(game: Session) -> Size {
  invented.surviving_origins(game.hearing).count(origin => origin is none)
}

fn Diary.can_undo(self) -> Bool {
  last = @lines.last() else return false
  now = replayed(@position, @lines)
  earlier = replayed(@position, @lines[..@lines.size - 1])
  not @is_spent
    and now.phase == :sitting
    and command.parse(last) is not :move(:call(_))
    and statements_out(now) == statements_out(earlier)
}

// Each input may be followed by an undo.
type Turns = List<(Input, Bool)> where it.size <= 16

test "a question or an overruled objection is taken back, once" {
  slip = each(Move.ask(2), :press(1), :object(1, :stale))
  var hearing = hearing_after(lady_day, [])
  var undo = undo_after(edit hearing, [:ask(1), slip])
  expect undo.take_back(edit hearing) == slip and hearing == hearing_after(lady_day, [:ask(1)])

  undo.prepare_for(hearing, slip)
  _ = hearing.play(slip)
  expect undo.take_back(edit hearing) fails :already_spent
  expect hearing == hearing_after(lady_day, [:ask(1), slip])
}

test "a move that the court refused isn't the last move" {
  refused = each(Move.ask(4), :ask(6), :press(4), :call(:brother))
  var hearing = hearing_after(lady_day, [])
  var undo = undo_after(edit hearing, [:ask(4), refused])
  expect undo.take_back(edit hearing) == :ask(4) and hearing == hearing_after(lady_day, [])
}

test "nothing is taken back before the first move, or after a call" {
  var hearing = hearing_after(midsummer, [])
  var undo = undo_after(edit hearing, [])
  expect undo.take_back(edit hearing) fails :nothing_to_undo

  undo = undo_after(edit hearing, [:ask(1), :call(:brother)])
  expect undo.take_back(edit hearing) fails :was_a_call
  expect hearing == hearing_after(midsummer, [:ask(1), :call(:brother)]) and undo is not :spent
}

test "a statement that was struck, or that a question toppled, doesn't come back" {
  moves: List<Move> = [:ask(1), :press(1), :object(1, :blind), :ask(2)]
  made = moves[..each(3, 4)]
  var hearing = hearing_after(lady_day, [])
  var undo = undo_after(edit hearing, made)
  expect undo.take_back(edit hearing) fails :put_a_statement_out
  expect hearing == hearing_after(lady_day, made)

  // An earlier strike doesn't stop a later slip from being taken back.
  undo.prepare_for(hearing, :ask(4))
  _ = hearing.play(:ask(4))
  expect undo.take_back(edit hearing) == :ask(4) and hearing == hearing_after(lady_day, made)
}

// In a whole game.

test "an overruled objection is taken back, and the right one can be made" {
  var game = open_at(lady_day)
  expect say(edit game, "a 2, p 2, o 2 s").contains("Overruled.")
    and game.hearing.minutes_left == 33

  undone = say(edit game, "undo")
  expect undone.contains("The objection to statement 2 is taken back.")
  expect not undone.contains("Count 1")
  expect undone.ends_with(
    "[38 minutes until tea] ask, press, object, record, notes, hint, rest, help"
  )

  reply = say(edit game, "o 2 b")
  expect reply.contains("Upheld.") and reply.contains("5 sources against her")
  expect reply.contains("[33 minutes")
}

test "undo reaches past lines that took no time, and the court forgets the answer" {
  var game = open_at(lady_day)
  expect say(edit game, "a 3").contains("5 sources against her") and game.hearing.minutes_left == 39

  undone = say(edit game, "record, hint, honk, a 3, a 99, UNDO")
  expect undone.contains("The question about statement 3 is taken back.")
  expect undone.contains("Count 1: 6 sources against her") and undone.contains("[40 minutes")
  expect say(edit game, "notes").starts_with("You have asked nothing yet.")

  reply = say(edit game, "o 3 h")
  expect reply.contains("Overruled. Nobody has asked Mr Tuck") and reply.contains("[35 minutes")
}

test "undo reaches past a next that was refused" {
  var game = open_at(lady_day)
  expect say(edit game, "a 3, next, undo").contains("[40 minutes") and game.position == lady_day
}

test "there is one undo in each hearing" {
  var game = open_at(lady_day)
  expect say(edit game, "a 3, a 4, undo").contains("5 sources against her")
  expect game.hearing.minutes_left == 39
  expect_no_undo(edit game, "You have had your undo")

  expect say(edit game, "a 4").contains("4 sources against her") and game.hearing.minutes_left == 38
  expect_no_undo(edit game, "You have had your undo")

  expect say(edit game, "again, a 5, undo").contains("[40 minutes")
  expect say(edit game, "next, a 1, undo").contains("[35 minutes")
}

test "a next that's refused gives no fresh undo" {
  var game = open_at(each(lady_day, christmas))
  _ = say(edit game, "a 1, undo, a 1, next")
  expect_no_undo(edit game, "You have had your undo")
}

test "a move in an earlier hearing can't be taken back" {
  var game = open_at(lady_day)
  _ = say(edit game, "a 3, {each("again", "next trial")}")
  expect_no_undo(edit game, "You have made no move yet.")
}

test "an undo that's refused or not understood is still there to use" {
  var game = open_at(lady_day)
  expect_no_undo(edit game, "You have made no move yet.")
  expect game.hearing.minutes_left == 40

  _ = say(edit game, "a 5")
  for line in ["undo 5", "undo statement"] {
    reply = say(edit game, line)
    expect reply.starts_with("The magistrate does not follow you.")
      and reply.contains("[39 minutes")
  }

  expect say(edit game, "undo").contains("[40 minutes")
}

test "a call isn't taken back, but a question after it is" {
  var game = open_at(midsummer)
  _ = say(edit game, "a 2, call wilf")
  expect_no_undo(edit game, "Your last move was a call.")
  expect game.hearing.minutes_left == 31 and say(edit game, "record").contains("12. Wilf Tuck")
  expect say(edit game, "notes").contains(unwrapped(game.hearing.testimony[1].answer))

  asked = say(edit game, "a 11")
  expect asked.contains("Count 2: 5 sources against her, 1 for her.")
  expect asked.contains("[30 minutes")

  undone = say(edit game, "undo")
  expect undone.contains(
    "Count 2: 5 sources against her, 2 for her. She would be convicted. The Beadle is yet to speak."
  )
  expect undone.contains("[31 minutes") and not undone.contains("Count 1")
}

test "taking back the one question too many saves Christmas" {
  var game = open_at(christmas)
  _ = say(edit game, "a 1, a 2, a 3, p 1, call jem, a 15, p 15, o 1 b, a 6, a 7, a 10, o 6 h")
  expect say(edit game, "call fenn, a 13, call annie, a 8, p 8").contains("cotton wool")
  expect game.hearing.minutes_left == 4 and not say(edit game, "hint").contains("You can rest")

  undone = say(edit game, "undo")
  expect undone.contains("The further question about statement 8 is taken back.")
  expect undone.contains("[5 minutes")

  notes = say(edit game, "notes")
  expect notes.contains(unwrapped(game.hearing.testimony[7].answer))
  expect not notes.contains("cotton wool") and say(edit game, "hint").contains("You can rest")

  reply = say(edit game, "rest")
  expect reply.contains("On the Beadle's objection, I have struck out statement 14 (guesswork).")
  expect reply.contains("NOT GUILTY")
}

test "nothing is taken back once the hearing is over" {
  var game = open_at(lady_day)
  expect say(edit game, "o 1 h,".repeat(7) + "o 1 h").contains("I find the goose GUILTY")
  expect_no_undo(
    edit game,
    "Judgment has been given, and the court is at tea. [The court has risen]",
  )

  _ = say(edit game, "again, a 3, rest")
  expect_no_undo(
    edit game,
    "Judgment has been given, and the court is at tea. [The court has risen]",
  )
}

test "undo brings back no statement that was struck or toppled, and is kept for later" {
  var game = open_at(lady_day)
  expect say(edit game, "a 2, p 2, o 2 b").contains("Upheld.")
  expect_no_undo(edit game, "what has left the record never comes back")

  expect say(edit game, "a 3").contains("Down goes statement 3")
  expect_no_undo(edit game, "what has left the record never comes back")

  expect say(edit game, "a 5, undo").contains("The question about statement 5 is taken back.")
}

test "every reply is what it would have been without the move that was taken back" (
  first: u8,
  turns: Turns,
) {
  var diary = Diary { position: Int(first) % docket.trials.size }
  var game = open_at(diary.position)
  for (input, regrets) in turns {
    for line in input.lines() + if regrets { ["undo"] } else { [] } {
      order: Command? = command.parse(line) catch _ { none }
      out = enter(edit game, line)

      if order == :undo {
        can_undo = diary.can_undo()
        expect text_of(out).contains("is taken back.") == can_undo
        if can_undo {
          _ = diary.lines.pop()
          diary.is_spent = true
        }
      } else {
        before = replayed(diary.position, diary.lines)
        var plain = copy before
        if order == :hint and diary.is_spent { spend_undo(edit plain) }
        expect out.lines == enter(edit plain, line).lines

        if order == :again or plain.position != before.position {
          diary = Diary { position: plain.position }
        } else if plain.hearing.minutes_left < before.hearing.minutes_left
            or plain.phase != before.phase {
          diary.lines.push(line)
        }
      }

      expect game.hearing == replayed(diary.position, diary.lines).hearing
    }
  }
}
