// The line that ends each reply, and says what can be typed next.
import ./hearing { Hearing }
import ./page { Page }

pub fn write_sitting(edit out: Page, hearing: Hearing) {
  calling = if hearing.still_waiting().is_empty() { "" } else { "witnesses, call, " }
  out.paragraph(
    "[{hearing.minutes_left.with_noun("minute")} until tea] ask, press, object, {calling}record, notes, hint, rest, help"
  )
}

pub fn write_risen(edit out: Page, is_last_trial: Bool) {
  out.paragraph(
    if is_last_trial {
      "[The court has risen] again, record, notes, quit"
    } else {
      "[The court has risen] next, again, record, notes, quit"
    }
  )
}
