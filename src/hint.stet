// The goose has a view on how her defense should be run, but no words for it. Her plan is the
// trial's scripted defense.
import ./hearing { Hearing, after_the_beadle }
import ./trial { Move }
import ./undo { Undo }

pub type Advice =
  | rest
  | play(Move)
  | undo
  | start_over(Move?)  // She still points to her plan's next move, if it has one left.

pub fn consult(hearing: Hearing, undo: Undo) -> Advice {
  require not hearing.has_beadle_spoken
  claim (result == :rest) == after_the_beadle(hearing).clears_the_goose()
  claim if result == :undo { undo.is_allowed(hearing) }

  if way_to_win(hearing) is some(advice) { return advice }
  if wins_after_undo(hearing, undo) { return :undo }
  :start_over(next_move(hearing, hearing.trial.defense))
}

// What to do next if her plan wins from here, and none if it doesn't.
fn way_to_win(hearing: Hearing) -> Advice? {
  if would_be_cleared(hearing) { return :rest }

  usual = hearing.trial.defense
  if winning_move(hearing, usual) is some(move) { return :play(move) }

  // A move that's begun before tea is heard in full, so it may help to end on another one.
  for kept in reverse 0..usual.size - 1 {
    if winning_move(hearing, keeping_for_last(usual, kept)) is some(move) { return :play(move) }
  }

  none
}

// True if `undo` would be granted, and her plan would win after it.
fn wins_after_undo(take hearing: Hearing, take undo: Undo) -> Bool {
  _ = undo.take_back(edit hearing) catch _ { return false }
  way_to_win(hearing) is not none
}

// True if she would be cleared after the Beadle's turn, were the hearing to end now.
fn would_be_cleared(take hearing: Hearing) -> Bool {
  _ = hearing.hear_the_beadle()
  hearing.clears_the_goose()
}

fn keeping_for_last(plan: [Move], kept: Size) -> List<Move> {
  var order = copy plan
  order.push(order.remove(kept))
  order
}

// The next move of her plan in this order, if following that order clears her in time.
fn winning_move(hearing: Hearing, order: [Move]) -> Move? {
  var rehearsal = copy hearing
  while not would_be_cleared(copy rehearsal) {
    if rehearsal.minutes_left == 0 { return none }
    _ = rehearsal.play(try next_move(rehearsal, order))
  }

  next_move(hearing, order)
}

// The first move of her plan, in this order, that's still open to the advocate.
fn next_move(hearing: Hearing, order: [Move]) -> Move? {
  for planned in order {
    if renumbered(hearing, planned) is some(move) and hearing.refusal(move) is none { return move }
  }

  none
}

fn renumbered(hearing: Hearing, move: Move) -> Move? {
  match move {
    :ask(planned) => :ask(try position_now(hearing, planned))
    :press(planned) => :press(try position_now(hearing, planned))
    :object(planned, ground) => :object(try position_now(hearing, planned), ground)
    :call(_) => move
  }
}

// The advocate may have called other witnesses than the script does, or in another order. Returns
// none for the statement of somebody who is still outside.
fn position_now(hearing: Hearing, planned: Size) -> Size? {
  first_called = hearing.trial.openings.size
  if planned < first_called { return planned }

  calls = hearing.trial.defense.filter(move => move is :call(_))
  :call(witness) = calls[planned - first_called] else panic("only calls were kept")
  hearing.find_called(witness)
}

pub fn describe(hearing: Hearing, advice: Advice) -> Text {
  claim result.ends_with("rest your case.") == (advice == :rest)
  claim result.ends_with("type undo.") == (advice == :undo)

  match advice {
    :rest => "Marjorie is already standing by the door. You can rest your case."
    :play(move) => gesture(hearing, move)
    :undo => "Marjorie walks backward, pointedly, into the clerk. She would like you to type undo."
    :start_over(some(move)) => "{gesture(hearing, move)} But her tail droops, for her plan can no longer save her. Find another way, or type again to start over."
    :start_over(none) => "Marjorie puts her head under her wing. She was counting on a statement that has gone, or soon will. Find another way, or type again to start over."
  }
}

fn gesture(hearing: Hearing, move: Move) -> Text {
  match move {
    :call(witness) =>
      "Marjorie goes and honks under the door. She would like you to call {witness.short_name}."
    :ask(at) => "Marjorie stares at {speaker(hearing, at)}. She would like to know where statement {at + 1} came from."
    :press(at) => "Marjorie lowers her neck at {speaker(hearing, at)}. There is more to be had out of statement {at + 1}."
    :object(at, _) => "Marjorie hisses at {speaker(hearing, at)}. You have heard enough to be rid of statement {at + 1}, if you can name the ground."
  }
}

fn speaker(hearing: Hearing, at: Size) -> Text {
  hearing.record.entries[at].statement.witness.title
}
