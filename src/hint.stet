// The goose has a view on how her defense should be run, but no words for it.
import ./hearing { Hearing }
import ./trial { Move }

// The first move of the scripted defense that's still open to the advocate.
fn suggestion(hearing: Hearing) -> Move? {
  hearing.trial.defense.first_where(move => hearing.refusal(move) is none)
}

// True if doing as she suggests from here on clears her before tea.
fn can_win_her_way(take hearing: Hearing) -> Bool {
  while not hearing.clears_the_goose() {
    if hearing.minutes_left == 0 { return false }
    move = suggestion(hearing) else return false
    _ = hearing.play(move)
  }

  true
}

pub fn consult(hearing: Hearing) -> Text {
  if hearing.clears_the_goose() {
    return "Marjorie is already standing by the door. You can rest your case."
  }

  move = suggestion(hearing)
    else return "Marjorie puts her head under her wing. She was counting on a statement that has gone. Find another way, or type again to start over."

  advice = gesture(hearing, move)
  if can_win_her_way(hearing) { return advice }
  "{advice} But her tail droops, for her plan can no longer save her. Find another way, or type again to start over."
}

fn gesture(hearing: Hearing, move: Move) -> Text {
  match move {
    :call(witness) =>
      "Marjorie goes and honks under the door. She would like you to call {witness.short_name}."
    :ask(at) => "Marjorie stares at {speaker(hearing, at)}. She would like to know where statement {at + 1} came from."
    :press(at) => "Marjorie lowers her neck at {speaker(hearing, at)}. There is more to be had out of statement {at + 1}."
    :object(at, _) => "Marjorie hisses at {speaker(hearing, at)}. You have heard enough to be rid of statement {at + 1}, if you can name the ground."
  }
}

fn speaker(hearing: Hearing, at: Size) -> Text {
  hearing.record.entries[at].statement.witness.title
}
