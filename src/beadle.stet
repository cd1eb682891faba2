// Chooses the Beadle's moves. Like the magistrate, he sees only the record.
import ./record { Entry, Ground, Record }
import ./trial { Move }

pub spec fn is_hers(record: Record, at: Int) -> Bool {
  record.survives(at) and record.entries.get(at)?.statement.side == :defending
}

spec fn is_fully_answered(entry: Entry) -> Bool {
  entry.basis is not none and (entry.basis != :saw or entry.particulars is not none)
}

pub spec fn has_nothing_to_ask(record: Record) -> Bool {
  every at, entry in record.entries {
    if is_hers(record, at) { is_fully_answered(entry) }
  }
}

pub spec fn has_no_objection(record: Record) -> Bool {
  every at, entry in record.entries {
    if is_hers(record, at) {
      every ground: Ground { not record.ground_applies(entry, ground) }
    }
  }
}

// Returns none when it's time for him to sit down. Every question comes before any objection.
pub fn next_move(record: Record) -> Move? {
  claim match result {
    none => has_nothing_to_ask(record) and has_no_objection(record)
    some(:ask(at)) => is_hers(record, at) and record.entries[at].basis is none
    some(:press(at)) => is_hers(record, at)
      and record.entries[at].basis == :saw
      and record.entries[at].particulars is none
    some(:object(at, ground)) => is_hers(record, at)
      and record.ground_applies(record.entries[at], ground)
      and has_nothing_to_ask(record)
    some(:call(_)) => false
  }

  next_question(record) else next_objection(record)
}

pub fn stands_for_the_goose(record: Record, at: Size) -> Bool {
  record.entries[at].statement.side == :defending and record.stands(at)
}

fn next_question(record: Record) -> Move? {
  for at, entry in record.entries {
    if not stands_for_the_goose(record, at) { continue }
    if entry.basis is none { return :ask(at) }
    if entry.basis == :saw and entry.particulars is none { return :press(at) }
  }

  none
}

fn next_objection(record: Record) -> Move? {
  for at in 0..record.entries.size {
    if not stands_for_the_goose(record, at) { continue }
    if record.find_ground(at) is some(ground) { return :object(at, ground) }
  }

  none
}
