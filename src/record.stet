// What has been brought out in court, and the rulings on it. Nothing here can see a trial's script,
// so no ruling can depend on something that a witness hasn't said yet.
import ./village { Villager }

pub type Side = accusing | defending

pub data Statement {
  witness: Villager,
  count: Size,  // The position of the count of the charge that this bears on.
  side: Side = :accusing,
  words: Text,
}

// How a witness knows what they claim. A number is the position of an earlier statement.
pub type Basis =
  | saw
  | repeated(Size)
  | rumor(Villager)  // They were told by someone who isn't in court.
  | guessed
  | reasoned(Size)

// Something that kept anyone at `place` from seeing what happened, on the day that its teller
// speaks of.
pub data Obstacle { place: Text, reason: Text }

// What an eyewitness adds when pressed.
pub data Particulars {
  place: Text,
  other_day: Text? = none,     // When they saw it, if that wasn't the day of the charge.
  obstacle: Obstacle? = none,  // This may be in another witness's way, or in their own.
}

pub table Ground | meaning: Str {
  hearsay        | "the witness only had it from somebody else"
  guesswork      | "the witness only assumed it"
  blind          | "the eyewitness was somewhere with no view, as they or another have let slip"
  stale          | "the eyewitness saw it on some other day"
}

// Who may question a witness, or object.
pub type Counsel = advocate | beadle

// An objection that was upheld.
pub data Strike { ground: Ground, objector: Counsel }

// A statement, and what has come out about it so far.
pub data Entry {
  statement: Statement,
  basis: Basis? = none,
  particulars: Particulars? = none,
  strike: Strike? = none,
}

// The position of the statement that this way of knowing is built on.
pub fn Basis.footing(self) -> Size? {
  match self {
    :repeated(earlier) | :reasoned(earlier) => earlier
    :saw | :rumor(_) | :guessed => none
  }
}

pub fn Entry.footing(self) -> Size? { (try @basis).footing() }

fn Entry.spoils_view_of(self, sighting: Particulars) -> Bool {
  given = @particulars else return false
  obstacle = given.obstacle else return false
  obstacle.place == sighting.place and given.other_day == sighting.other_day
}

pub type Record { pub readonly entries: List<Entry> }
  claim every entry in @entries {
    if entry.particulars is not none { entry.basis == :saw }
  }
  // Nothing is built on itself, even by way of other statements.
  claim every at, entry in @entries {
    if entry.footing() is some(earlier) { earlier < at }
  }

pub fn Record.new(statements: [Statement]) -> Record {
  claim result.entries.size == statements.size
  claim every at, entry in result.entries { entry == Entry { statement: statements[at] } }

  Record { entries: statements.map(statement => Entry { statement }) }
}

// Gives the statement of a witness who has been called the next unused number.
pub fn Record.enter(edit self, take statement: Statement) {
  claim @entries == old @entries + [Entry { statement }]
  claim (old self).leads_to(self)

  @entries.push(Entry { statement })
}

pub fn Record.note_basis(edit self, at: Size, basis: Basis) {
  require at < @entries.size and @entries[at].basis is none
  require if basis.footing() is some(earlier) { earlier < at }
  claim @changes_only(old self, at) and (old self).leads_to(self)
  claim @entries[at] == Entry { ..old @entries[at], basis }

  @entries[at].basis = basis
}

pub fn Record.note_particulars(edit self, at: Size, take particulars: Particulars) {
  require at < @entries.size and @entries[at].basis == :saw and @entries[at].particulars is none
  claim @changes_only(old self, at) and (old self).leads_to(self)
  claim @entries[at] == Entry { ..old @entries[at], particulars }

  @entries[at].particulars = particulars
}

spec fn Record.changes_only(self, before: Record, at: Int) -> Bool {
  @entries.size == before.entries.size
    and every other in 0..@entries.size { other == at or @entries[other] == before.entries[other] }
}

// What it means to be still in the record, for claims.
pub spec fn Record.survives(self, at: Int) -> Bool {
  decreases at

  if not 0 <= at < @entries.size or @entries[at].strike is not none { return false }
  match @entries[at].basis {
    some(:repeated(earlier) | :reasoned(earlier)) => earlier < at and @survives(earlier)
    else => true
  }
}

// A statement is still in the record unless it was struck, or is known to be built on one that's
// out.
pub fn Record.stands(self, at: Size) -> Bool {
  require at < @entries.size
  claim result == @survives(at)
  claim terminates
  decreases at

  entry = @entries[at]
  if entry.strike is not none { return false }
  earlier = entry.footing() else return true
  @stands(earlier)
}

// True if `later` has every statement, ruling and answer that this record has.
pub spec fn Record.leads_to(self, later: Record) -> Bool {
  later.entries.size >= @entries.size and every at, entry in @entries {
    later.entries[at].statement == entry.statement
      and (entry.strike is none or later.entries[at].strike == entry.strike)
      and (entry.basis is none or later.entries[at].basis == entry.basis)
      and (entry.particulars is none or later.entries[at].particulars == entry.particulars)
  }
}

// No further call, question or objection brings a statement back.
pub proof fn what_is_out_stays_out(record: Record, later: Record, at: Size) {
  require record.leads_to(later), at < record.entries.size
  claim if later.survives(at) { record.survives(at) }
  decreases at

  if record.entries[at].footing() is some(earlier) { what_is_out_stays_out(record, later, earlier) }
}

// Returns the position of a statement whose witness has said that there was no view from the place
// of this sighting, on its day.
pub fn Record.find_obstacle(self, sighting: Particulars) -> Size? {
  @entries.find_where(entry => entry.spoils_view_of(sighting))
}

// The court's list of grounds, for the claim on `object`.
pub spec fn Record.ground_applies(self, entry: Entry, ground: Ground) -> Bool {
  match ground {
    :hearsay => entry.basis is some(:repeated(_) | :rumor(_))
    :guesswork => entry.basis is some(:guessed)
    :stale => entry.particulars is some(own) and own.other_day is not none
    :blind => entry.particulars is some(own) and any other in @entries {
      other.particulars is some(theirs)
        and theirs.other_day == own.other_day
        and theirs.obstacle is some(obstacle)
        and obstacle.place == own.place
    }
  }
}

fn Record.upholds(self, entry: Entry, ground: Ground) -> Bool {
  basis = entry.basis else return false
  match basis {
    :repeated(_) | :rumor(_) => ground == :hearsay
    :guessed => ground == :guesswork
    :reasoned(_) => false
    :saw => {
      particulars = entry.particulars else return false
      match ground {
        :blind => @find_obstacle(particulars) is not none
        :stale => particulars.other_day is not none
        :hearsay | :guesswork => false
      }
    }
  }
}

// Returns the first ground on which an objection to this statement would be upheld.
pub fn Record.find_ground(self, at: Size) -> Ground? {
  require at < @entries.size
  claim if result is some(ground) { @ground_applies(@entries[at], ground) }
  claim if result is none {
    every ground: Ground { not @ground_applies(@entries[at], ground) }
  }

  Ground.all.first_where(ground => @upholds(@entries[at], ground))
}

// Rules on an objection, and returns true if it's upheld. Only this can strike a statement.
pub fn Record.object(edit self, at: Size, ground: Ground, objector: Counsel) -> Bool {
  require at < @entries.size
  proved require @stands(at)
  claim result == (old self).ground_applies(old @entries[at], ground)
  claim @changes_only(old self, at) and (old self).leads_to(self)
  claim if result {
    @entries[at] == Entry { ..old @entries[at], strike: Strike { ground, objector } }
  }

  claim if not result { self == old self }

  // No witness is silenced before they've been asked, or for honestly reasoning from the record.
  claim if old @entries[at].basis is none | some(:reasoned(_)) { not result }

  // A witness to the day of the charge can't be silenced by what was seen on other days.
  claim if result and old @entries[at].particulars is some(own) and own.other_day is none {
    any other in old @entries {
      other.particulars is some(theirs) and theirs.other_day is none and theirs.obstacle is not none
    }
  }

  if not @upholds(@entries[at], ground) { return false }
  @entries[at].strike = Strike { ground, objector }
  true
}
