import ./docket
import ./hearing { Hearing }
import ./page { Page }
import ./trial { Move }

// Each trial's position in the docket.
pub const lady_day = 0
pub const midsummer = 1
pub const michaelmas = 2
pub const christmas = 3

// The text as one line, so that a test needn't know where it wraps.
pub fn unwrapped(text: Str) -> Text { text.words().list().join(" ") }

pub fn text_of(page: Page) -> Text { unwrapped(page.lines.join(" ")) }

pub fn hearing_after(position: Size, moves: [Move]) -> Hearing {
  var hearing = Hearing(docket.trials[position])
  for move in moves { _ = hearing.play(move) }
  hearing
}
