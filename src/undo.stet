// The advocate's one chance, in each hearing, to take back a move.
import ./hearing { Hearing }
import ./record { Record }
import ./trial { Move }

pub type Undo =
  | no_move_yet
  | unused(last_move: Move, before: Hearing)  // The hearing is as it stood before that move.
  | spent

// Why a move can't be taken back.
pub type Denial = already_spent | nothing_to_undo | was_a_call | put_a_statement_out

// Keeps the hearing as it stands, if it's about to hear this move.
pub fn Undo.prepare_for(edit self, hearing: Hearing, move: Move) {
  if self is not :spent and hearing.refusal(move) is none { self = :unused(move, hearing) }
}

// The law of `undo`, for claims.
pub spec fn Undo.is_allowed(self, hearing: Hearing) -> Bool {
  self is :unused(:ask(_) | :press(_) | :object(_, _), before)
    and every at in 0..before.record.entries.size {
      if before.record.survives(at) { hearing.record.survives(at) }
    }
}

// Puts the hearing back as it was before the last move, and returns that move.
pub fn Undo.take_back(edit self, edit hearing: Hearing) -> Move {
  claim succeeds == (old self).is_allowed(old hearing)
  claim if succeeds { old self == :unused(result, hearing) and self == :spent }
  claim if fails { self == old self and hearing == old hearing }

  match self {
    :spent => fail Denial.already_spent
    :no_move_yet => fail Denial.nothing_to_undo
    :unused(:call(_), _) => fail Denial.was_a_call
    :unused(move, before) => {
      // What has left the record never comes back, whether it was struck or toppled.
      if has_lost_a_statement(before.record, hearing.record) { fail Denial.put_a_statement_out }
      hearing = copy before
      self = :spent
      move
    }
  }
}

fn has_lost_a_statement(before: Record, after: Record) -> Bool {
  for at in 0..before.entries.size {
    if before.stands(at) and not after.stands(at) { return true }
  }

  false
}
