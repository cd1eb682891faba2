// Chooses the Beadle's moves. Like the magistrate, he sees only the record.
import ./record { Record }
import ./trial { Move }

// Returns none when it's time for him to sit down. Every question comes before any objection.
pub fn next_move(record: Record) -> Move? { next_question(record) else next_objection(record) }

pub fn stands_for_the_goose(record: Record, at: Size) -> Bool {
  record.entries[at].statement.side == :defending and record.stands(at)
}

fn next_question(record: Record) -> Move? {
  for at, entry in record.entries {
    if not stands_for_the_goose(record, at) { continue }
    if entry.basis is none { return :ask(at) }
    if entry.basis == :saw and entry.particulars is none { return :press(at) }
  }

  none
}

fn next_objection(record: Record) -> Move? {
  for at, entry in record.entries {
    if not stands_for_the_goose(record, at) { continue }
    if record.find_ground(entry) is some(ground) { return :object(at, ground) }
  }

  none
}
