import ./docket
import ./hearing { Hearing }
import ./page { Page }
import ./trial { Move }

// Each trial's position in the docket.
pub const lady_day = 0
pub const midsummer = 1
pub const michaelmas = 2
pub const christmas = 3

// The text as one line, so that a test needn't know where it wraps.
pub fn unwrapped(text: Str) -> Text { text.words().list().join(" ") }

pub fn text_of(page: Page) -> Text { unwrapped(page.lines.join(" ")) }

pub fn hearing_after(position: Size, moves: [Move]) -> Hearing {
  var hearing = Hearing(docket.trials[position])
  for move in moves { _ = hearing.play(move) }
  hearing
}

fn is_cleared_by_resting(take hearing: Hearing) -> Bool {
  _ = hearing.hear_the_beadle()
  hearing.clears_the_goose()
}

// Goes once through these moves of the script, until resting would clear her or tea comes.
fn wins_in_this_order(take hearing: Hearing, plan: [Move]) -> Bool {
  for planned in plan {
    if hearing.minutes_left == 0 or is_cleared_by_resting(hearing) { break }

    // Only Jem Dray is both called and questioned by a script, and he may have another number now.
    is_jem = planned.target() == hearing.trial.testimony.size
    _ = hearing.play(match (planned, hearing.find_called(:carrier)) {
      (:ask(_), some(at)) if is_jem => :ask(at)
      (:press(_), some(at)) if is_jem => :press(at)
      _ if is_jem => continue
      else => planned
    })
  }

  is_cleared_by_resting(hearing)
}

// A plain model of whether Marjorie's plan wins, which calls nothing in hint.stet.
pub fn plan_wins(hearing: Hearing) -> Bool {
  usual = hearing.trial.defense
  wins_in_this_order(hearing, usual)
    or usual.any(last => wins_in_this_order(hearing, usual.filter(move => move != last) + [last]))
}
