import ./hearing { Hearing }
import ./page { Page }
import ./trial { Move }
import ./trials/lady_day
import ./trials/midsummer

// The page as one line, so that a test needn't know where it wraps.
pub fn unwrapped(page: Page) -> Text { page.lines.join(" ").words().list().join(" ") }

pub fn lady_day_after(moves: [Move]) -> Hearing {
  var hearing = Hearing(lady_day.script())
  for move in moves { _ = hearing.play(move) }
  hearing
}

pub fn midsummer_after(moves: [Move]) -> Hearing {
  var hearing = Hearing(midsummer.script())
  for move in moves { _ = hearing.play(move) }
  hearing
}
