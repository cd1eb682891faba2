// The whole reply to a line that the court can't understand, or to a move that it can't hear.
import ./clerk
import ./command { Mistake }
import ./hearing { Hearing, Refusal }
import ./page { Page }

pub fn write_mistake(edit out: Page, hearing: Hearing, mistake: Mistake) {
  match mistake {
    :unknown => out.paragraph("The magistrate does not follow you. Type help for what you can say.")
    :question_without_number => out.paragraph("Which statement? Give one number, as in: ask 2")
    :objection_without_number =>
      out.paragraph("Which statement? Give one number, as in: object 2 hearsay")
    // A stray word may be meant as part of the ground, as in "not hearsay", so that's asked for.
    :objection_without_ground | :objection_with_stray_word =>
      out.paragraph("On which ground: hearsay, guesswork, blind or stale? As in: object 2 hearsay")
    :call_without_name => write_refused_call(edit out, hearing, "Call whom?")
  }
}

pub fn write(edit out: Page, hearing: Hearing, reason: Refusal) {
  match reason {
    :no_such_statement =>
      out.paragraph("The statements are numbered from 1 to {hearing.record.entries.size}.")
    :already_answered(at) => {
      out.paragraph("That has been answered. The clerk reads it back.")
      clerk.write_answers(edit out, hearing, at)
    }
    :not_asked_yet(at) => out.paragraph("First find out how the witness knows: ask {at + 1}")
    :not_an_eyewitness =>
      out.paragraph("Only an eyewitness can be pressed, and this one admits to seeing nothing.")
    :already_out(at) => out.paragraph("Statement {at + 1} is already out of the record.")
    :not_waiting => write_refused_call(edit out, hearing, "You cannot call anyone by that name.")
    :already_called => write_refused_call(
      edit out,
      hearing,
      "That witness has already been called, and once was felt to be enough.",
    )
  }
}

// Whatever was wrong with a call, the player is told what names would do.
fn write_refused_call(edit out: Page, hearing: Hearing, why: Str) {
  out.paragraph(why)
  clerk.write_names(edit out, hearing.still_waiting())
}
