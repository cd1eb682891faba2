// Weighs what is left in the record, by sources and not by witnesses.
import ./record { Record, Side }
import ./village { Villager }

// A count is proved when the sources against the goose outnumber those for her by this many.
pub const lead_to_convict = 2

// The separate sources on each side of one count.
pub data Finding { accusers: List<Villager>, defenders: List<Villager> }

pub fn Finding.is_proved(self) -> Bool {
  claim result == (@accusers.size >= @defenders.size + 2)

  @accusers.size - @defenders.size >= lead_to_convict
}

// Whose account a statement is, for claims.
spec fn origin(record: Record, at: Int) -> Villager? {
  decreases at

  entry = try record.entries.get(at)
  match entry.basis {
    some(:repeated(earlier)) if earlier < at => origin(record, earlier)
    some(:rumor(teller)) => teller
    else => entry.statement.witness
  }
}

// Follows a statement back through everyone who is known to have repeated it.
pub fn source_of(record: Record, at: Size) -> Villager {
  require at < record.entries.size
  claim origin(record, at) == result
  claim terminates
  decreases at

  entry = record.entries[at]
  basis = entry.basis else return entry.statement.witness
  match basis {
    :repeated(earlier) => source_of(record, earlier)
    :rumor(teller) => teller
    :saw | :guessed | :reasoned(_) => entry.statement.witness
  }
}

spec fn is_evidence(record: Record, at: Int, count: Int, side: Side) -> Bool {
  record.survives(at)
    and record.entries.get(at) is some(entry)
    and entry.statement.count == count
    and entry.statement.side == side
}

// The positions of the statements that are still in the record on one side of a count.
pub fn evidence(record: Record, count: Size, side: Side) -> List<Size> {
  claim every at in result { is_evidence(record, at, count, side) }
  claim every at in 0..record.entries.size {
    if is_evidence(record, at, count, side) { result.has(at) }
  }

  var found = List<Size>()
  for at, entry in record.entries {
    bears_on_it = entry.statement.count == count and entry.statement.side == side
    if bears_on_it and record.stands(at) { found.push(at) }
  }

  found
}

// True if `people` are the origins of the evidence on one side of a count, each listed once.
spec fn are_the_sources(people: [Villager], record: Record, count: Int, side: Side) -> Bool {
  (every i in 0..people.size {
    every j in 0..i { people[i] != people[j] }
  })
    and (every at in 0..record.entries.size {
      if is_evidence(record, at, count, side) {
        origin(record, at) is some(person) and people.has(person)
      }
    })
    and (every person in people {
      any at in 0..record.entries.size {
        is_evidence(record, at, count, side) and origin(record, at) == person
      }
    })
}

fn sources(record: Record, count: Size, side: Side) -> List<Villager> {
  claim are_the_sources(result, record, count, side)

  var people = List<Villager>()
  for at in evidence(record, count, side) { people.push_unique(source_of(record, at)) }
  people
}

pub fn weigh(record: Record, count: Size) -> Finding {
  claim are_the_sources(result.accusers, record, count, :accusing)
  claim are_the_sources(result.defenders, record, count, :defending)

  Finding {
    accusers: sources(record, count, :accusing),
    defenders: sources(record, count, :defending),
  }
}

// However many witnesses repeat it, and whatever has been struck, one person's word isn't enough.
pub proof fn one_source_never_convicts(record: Record, count: Size, person: Villager) {
  require every at in 0..record.entries.size {
    if is_evidence(record, at, count, :accusing) { origin(record, at) == person }
  }

  claim not weigh(record, count).is_proved()
}

// True if two records differ only in statements that are out of both.
spec fn have_the_same_survivors(record: Record, other: Record) -> Bool {
  record.entries.size == other.entries.size and every at in 0..record.entries.size {
    record.survives(at) == other.survives(at)
      and (not record.survives(at) or record.entries[at] == other.entries[at])
  }
}

proof fn no_source_is_lost(record: Record, other: Record, count: Size, side: Side) {
  require have_the_same_survivors(record, other)
  claim sources(record, count, side).size <= sources(other, count, side).size

  prove every at in 0..record.entries.size {
    if record.survives(at) { origin(record, at) == origin(other, at) }
  }

  pigeonhole(sources(record, count, side), person => person, sources(other, count, side))
}

// However the statements that are out are rewritten, no count is decided differently.
pub proof fn what_is_out_has_no_weight(record: Record, other: Record, count: Size) {
  require have_the_same_survivors(record, other)
  claim weigh(record, count).is_proved() == weigh(other, count).is_proved()

  // Neither record has more accusers than the other.
  no_source_is_lost(record, other, count, :accusing)
  no_source_is_lost(other, record, count, :accusing)

  // Nor has either more defenders.
  no_source_is_lost(record, other, count, :defending)
  no_source_is_lost(other, record, count, :defending)  // The same, the other way round.
}
