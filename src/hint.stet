// The goose has a view on how her defense should be run, but no words for it.
import ./hearing { Hearing }
import ./trial { Move }

// The first move of the scripted defense that's still open to the advocate.
fn suggestion(hearing: Hearing) -> Move? {
  hearing.trial.defense.first_where(move => hearing.refusal(move) is none)
}

pub fn consult(hearing: Hearing) -> Text {
  if hearing.clears_the_goose() {
    return "Marjorie is already standing by the door. You can rest your case."
  }

  move = suggestion(hearing)
    else return "Marjorie puts her head under her wing. She was counting on a statement that has gone. Find another way, or type again to start over."

  witness = hearing.record.entries[move.target()].statement.witness.title
  number = move.target() + 1
  match move {
    :ask(_) =>
      "Marjorie stares at {witness}. She would like to know where statement {number} came from."
    :press(_) =>
      "Marjorie lowers her neck at {witness}. There is more to be had out of statement {number}."
    :object(_, _) => "Marjorie hisses at {witness}. You have heard enough to be rid of statement {number}, if you can name the ground."
  }
}
