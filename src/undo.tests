import ./helpers { hearing_after, lady_day, midsummer }

// Makes these moves, and returns the undo as they leave it.
fn undo_after(edit hearing: Hearing, moves: [Move]) -> Undo {
  var undo = Undo.no_move_yet
  for move in moves {
    undo.prepare_for(hearing, move)
    _ = hearing.play(move)
  }

  undo
}

test "a question or an overruled objection is taken back, once" {
  slip = each(Move.ask(2), :press(1), :object(1, :stale))
  var hearing = hearing_after(lady_day, [])
  var undo = undo_after(edit hearing, [:ask(1), slip])
  expect undo.take_back(edit hearing) == slip and hearing == hearing_after(lady_day, [:ask(1)])

  undo.prepare_for(hearing, slip)
  _ = hearing.play(slip)
  expect undo.take_back(edit hearing) fails :already_spent
  expect hearing == hearing_after(lady_day, [:ask(1), slip])
}

test "a move that the court refused isn't the last move" {
  refused = each(Move.ask(4), :ask(6), :press(4), :call(:brother))
  var hearing = hearing_after(lady_day, [])
  var undo = undo_after(edit hearing, [:ask(4), refused])
  expect undo.take_back(edit hearing) == :ask(4) and hearing == hearing_after(lady_day, [])
}

test "nothing is taken back before the first move, or after a call" {
  var hearing = hearing_after(midsummer, [])
  var undo = undo_after(edit hearing, [])
  expect undo.take_back(edit hearing) fails :nothing_to_undo

  undo = undo_after(edit hearing, [:ask(1), :call(:brother)])
  expect undo.take_back(edit hearing) fails :was_a_call
  expect hearing == hearing_after(midsummer, [:ask(1), :call(:brother)]) and undo is not :spent
}

test "a statement that was struck, or that a question toppled, doesn't come back" {
  moves: List<Move> = [:ask(1), :press(1), :object(1, :blind), :ask(2)]
  made = moves[..each(3, 4)]
  var hearing = hearing_after(lady_day, [])
  var undo = undo_after(edit hearing, made)
  expect undo.take_back(edit hearing) fails :put_a_statement_out
  expect hearing == hearing_after(lady_day, made)

  // An earlier strike doesn't stop a later slip from being taken back.
  undo.prepare_for(hearing, :ask(4))
  _ = hearing.play(:ask(4))
  expect undo.take_back(edit hearing) == :ask(4) and hearing == hearing_after(lady_day, made)
}
