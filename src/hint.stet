// The goose has a view on how her defense should be run, but no words for it.
import ./hearing { Hearing, after_the_beadle }
import ./trial { Move }
import ./undo { Undo }

// The first move of the scripted defense that's still open to the advocate. The move at position
// `kept` in the script, if one is given, is kept for last.
fn suggestion(hearing: Hearing, kept: Size? = none) -> Move? {
  var plan = copy hearing.trial.defense
  if kept is some(at) { plan.push(plan.remove(at)) }
  moves = plan.filter_map(move => renumbered(hearing, move))
  moves.first_where(move => hearing.refusal(move) is none)
}

fn renumbered(hearing: Hearing, move: Move) -> Move? {
  match move {
    :ask(planned) => :ask(try position_now(hearing, planned))
    :press(planned) => :press(try position_now(hearing, planned))
    :object(planned, ground) => :object(try position_now(hearing, planned), ground)
    :call(_) => move
  }
}

// The advocate may have called other witnesses than the script does, or in another order. Returns
// none for the statement of somebody who is still outside.
fn position_now(hearing: Hearing, planned: Size) -> Size? {
  openings = hearing.trial.testimony.size
  if planned < openings { return planned }

  calls = hearing.trial.defense.filter(move => move is :call(_))
  :call(witness) = calls[planned - openings] else panic("only calls were kept")
  hearing.find_called(witness)
}

// True if she would be cleared were the hearing to end now.
fn survives_the_beadle(take hearing: Hearing) -> Bool {
  _ = hearing.hear_the_beadle()
  hearing.clears_the_goose()
}

// True if her plan wins in time from here on, with its move at position `kept` made last.
fn wins_by_keeping(take hearing: Hearing, kept: Size) -> Bool {
  while not survives_the_beadle(copy hearing) {
    if hearing.minutes_left == 0 { return false }
    move = suggestion(hearing, kept) else return false
    _ = hearing.play(move)
  }

  true
}

// The next move in an order of her plan that wins. The order matters, since a move that's begun
// before tea is heard in full. To keep the last move for last is the usual order, which comes
// first.
fn winning_move(hearing: Hearing) -> Move? {
  for kept in reverse 0..hearing.trial.defense.size {
    if wins_by_keeping(copy hearing, kept) { return suggestion(hearing, kept) }
  }

  none
}

// True if `undo` would be granted, and her plan would win after it.
fn wins_after_undo(take hearing: Hearing, take undo: Undo) -> Bool {
  _ = undo.take_back(edit hearing) catch _ { return false }
  survives_the_beadle(hearing) or winning_move(hearing) is not none
}

const ready_to_rest = "Marjorie is already standing by the door. You can rest your case."

pub const take_it_back =
  "Marjorie walks backward, pointedly, into the clerk. She would like you to type undo."

pub fn consult(hearing: Hearing, undo: Undo) -> Text {
  require not hearing.has_beadle_spoken
  claim (result == ready_to_rest) == after_the_beadle(hearing).clears_the_goose()
  claim if result == take_it_back { undo.is_allowed(hearing) }

  if survives_the_beadle(hearing) { return ready_to_rest }
  if winning_move(hearing) is some(move) { return gesture(hearing, move) }
  if wins_after_undo(hearing, undo) { return take_it_back }

  move = suggestion(hearing)
    else return "Marjorie puts her head under her wing. She was counting on a statement that has gone, or soon will. Find another way, or type again to start over."

  "{gesture(hearing, move)} But her tail droops, for her plan can no longer save her. Find another way, or type again to start over."
}

fn gesture(hearing: Hearing, move: Move) -> Text {
  match move {
    :call(witness) =>
      "Marjorie goes and honks under the door. She would like you to call {witness.short_name}."
    :ask(at) => "Marjorie stares at {speaker(hearing, at)}. She would like to know where statement {at + 1} came from."
    :press(at) => "Marjorie lowers her neck at {speaker(hearing, at)}. There is more to be had out of statement {at + 1}."
    :object(at, _) => "Marjorie hisses at {speaker(hearing, at)}. You have heard enough to be rid of statement {at + 1}, if you can name the ground."
  }
}

fn speaker(hearing: Hearing, at: Size) -> Text {
  hearing.record.entries[at].statement.witness.title
}
