// A trial in progress. Calls and questions move facts from the script into the record, and the
// clock runs.
import ./beadle
import ./record { Counsel, Entry, Record, Statement, Strike }
import ./trial { Move, Testimony, Trial }
import ./verdict
import ./village { Villager }

pub const question_minutes = 1
pub const call_minutes = 3
pub const objection_minutes = 5

pub type Outcome =
  | entered  // An answer, or a called witness's statement, has gone into the record.
  | upheld
  | overruled
  | refused(Refusal)

// Why a move can't be made at all. A number is the position of the statement that it was about.
pub type Refusal =
  | no_such_statement
  | already_answered(Size)
  | not_asked_yet(Size)
  | not_an_eyewitness
  | already_out(Size)
  | not_waiting
  | already_called

pub type Hearing {
  pub readonly trial: Frozen<Trial>,        // Shared, so that a hearing is cheap to copy.
  pub readonly testimony: List<Testimony>,  // The script for each statement in the record.
  pub readonly record: Record,
  pub readonly minutes_left: Size,
  pub readonly has_beadle_spoken: Bool = false,
}
  // The opening statements come first, and then those of witnesses who were waiting.
  claim @testimony.size >= @trial.openings.size and every at, given in @testimony {
    if at < @trial.openings.size { given == @trial.openings[at] } else { @trial.waiting.has(given) }
  }
  // The record has nothing in it that the witnesses wouldn't say.
  claim @record.entries.size == @testimony.size and every at, entry in @record.entries {
    entry.statement == @testimony[at].statement
      and (entry.basis is none or entry.basis == @testimony[at].basis)
      and (entry.particulars is none
        or entry.particulars == @testimony[at].when_pressed?.particulars)
  }

pub fn Hearing.new(take trial: Trial) -> Hearing {
  claim result.trial == trial and result.minutes_left == trial.minutes
  claim result.testimony == trial.openings and not result.has_beadle_spoken
  claim every entry in result.record.entries {
    entry.basis is none and entry.particulars is none and entry.strike is none
  }

  record = Record(trial.openings.map(testimony => testimony.statement))
  Hearing {
    minutes_left: trial.minutes,
    testimony: trial.openings,
    trial: Frozen.of(trial),
    record,
  }
}

// Returns the position of this witness's statement, if they have been called.
pub fn Hearing.find_called(self, witness: Villager) -> Size? {
  for at in @trial.openings.size..@record.entries.size {
    if @record.entries[at].statement.witness == witness { return at }
  }

  none
}

// What those who haven't been called would say, without how they know.
pub fn Hearing.still_waiting(self) -> List<Statement> {
  offered = @trial.waiting.map(given => given.statement)
  offered.filter(statement => @find_called(statement.witness) is none)
}

fn Hearing.find_waiting(self, witness: Villager) -> Size? {
  @trial.waiting.find_where(given => given.statement.witness == witness)
}

pub spec fn Hearing.is_outside(self, witness: Villager) -> Bool {
  (any given in @trial.waiting { given.statement.witness == witness })
    and every at in @trial.openings.size..@record.entries.size {
      @record.entries[at].statement.witness != witness
    }
}

// The moves that the court has to hear, for the claim on `play`.
pub spec fn can_be_heard(hearing: Hearing, move: Move) -> Bool {
  record = hearing.record
  match move {
    :ask(at) => record.entries.get(at) is some(entry) and entry.basis is none
    :press(at) =>
      record.entries.get(at) is some(entry) and entry.basis == :saw and entry.particulars is none
    :object(at, _) => record.survives(at)
    :call(witness) => hearing.is_outside(witness)
  }
}

// This looks only at the record and at who is waiting, so a refusal gives nothing away.
pub fn Hearing.refusal(self, move: Move) -> Refusal? {
  entries = @record.entries
  match move {
    :call(witness) if @find_waiting(witness) is none => :not_waiting
    :call(witness) if @find_called(witness) is not none => :already_called
    :ask(at) | :press(at) | :object(at, _) if at >= entries.size => :no_such_statement
    :ask(at) if entries[at].basis is not none => :already_answered(at)
    :press(at) if entries[at].basis is none => :not_asked_yet(at)
    :press(at) if entries[at].basis != :saw => :not_an_eyewitness
    :press(at) if entries[at].particulars is not none => :already_answered(at)
    :object(at, _) if not @record.stands(at) => :already_out(at)
    else => none
  }
}

table minutes_for(move: Move) -> Size {
  :ask(_) or :press(_) => question_minutes
  :call(_)             => call_minutes
  :object(_, _)        => objection_minutes
}

pub fn Hearing.play(edit self, move: Move) -> Outcome {
  require @minutes_left > 0 and not @has_beadle_spoken
  claim never panics except ["deep recursion"]
  claim (result is not :refused(_)) == can_be_heard(old self, move)
  claim if result is :refused(_) {
    self == old self
  } else {
    minutes = match move {
      :ask(_) | :press(_) => 1
      :call(_) => 3
      :object(_, _) => 5
    }

    @minutes_left == max(old @minutes_left - minutes, 0)
  }

  claim @trial == old @trial and not @has_beadle_spoken
  claim (old @record).leads_to(@record)

  // Nothing that the advocate does can bring a statement back.
  claim every at in 0..old @record.entries.size {
    if @record.survives(at) { (old @record).survives(at) }
  } by {
    record.what_is_out_stays_out(old @record, @record, at)
  }

  // The court learns something, or strikes something, only by the move that asks for it.
  claim every at, before in old @record.entries {
    (@record.entries[at].basis == before.basis or move == :ask(at))
      and (@record.entries[at].particulars == before.particulars or move == :press(at))
      and (@record.entries[at].strike == before.strike
        or (result == :upheld and move is :object(target, _) and target == at))
  }

  // Only a call adds a statement. It's that witness's own, with nothing yet known about it.
  claim if move is :call(witness) and (old self).is_outside(witness) {
    any given in @trial.waiting {
      given.statement.witness == witness
        and @testimony == old @testimony + [given]
        and @record.entries == old @record.entries + [Entry { statement: given.statement }]
    }
  } else {
    @testimony == old @testimony
  }

  // A witness who is asked has to say how they really know.
  claim if move is :ask(at) and at < @record.entries.size {
    @record.entries[at].basis == (old @testimony)[at].basis
  }

  // An eyewitness who is pressed has to give their own place, day and obstacle.
  claim if move is :press(at) and (old @record.entries).get(at)?.basis == :saw {
    (old @testimony)[at].when_pressed is some(follow_up)
      and @record.entries[at].particulars == follow_up.particulars
  }

  // Every objection to a statement in the record gets its ruling, however little time is left.
  claim if move is :object(at, ground) and (old @record).survives(at) {
    if (old @record).ground_applies(old @record.entries[at], ground) {
      result == :upheld
        and @record.entries[at].strike == Strike { ground, objector: :advocate }
        and not @record.survives(at)
    } else {
      result == :overruled and @record == old @record
    }
  }

  if @refusal(move) is some(reason) { return :refused(reason) }

  // A move that's begun before tea is heard in full.
  @minutes_left = max(@minutes_left - minutes_for(move), 0)
  @hear(move, :advocate)
}

// The law is the same whoever makes the move.
fn Hearing.hear(edit self, move: Move, counsel: Counsel) -> Outcome {
  proved require can_be_heard(self, move)

  match move {
    :call(witness) => {
      given = @trial.waiting[@find_waiting(witness) else panic("only a waiting witness is called")]
      @record.enter(given.statement)
      @testimony.push(given)
    }
    :ask(at) => @record.note_basis(at, @testimony[at].basis)
    :press(at) => {
      follow_up = @testimony[at].when_pressed else panic("every sighting has a follow-up")
      @record.note_particulars(at, follow_up.particulars)
    }
    :object(at, ground) => return if @record.object(at, ground, counsel) {
      :upheld
    } else {
      :overruled
    }
  }

  :entered
}

// One of the Beadle's moves, and the record as it left it.
pub data BeadleMove { move: Move, record: Record }

// Each of the Beadle's moves fills one of these in, so his turn comes to an end.
spec fn blanks(entry: Entry) -> Int {
  (if entry.basis is none { 1 } else { 0 })
    + (if entry.particulars is none { 1 } else { 0 })
    + (if entry.strike is none { 1 } else { 0 })
}

// Ends the hearing with the Beadle's turn, and returns what he did.
pub fn Hearing.hear_the_beadle(edit self) -> List<BeadleMove> {
  require not @has_beadle_spoken
  claim terminates
  claim never panics except ["deep recursion"]
  claim self == Hearing { ..old self, record: @record, has_beadle_spoken: true }
  claim (old @record).leads_to(@record)

  // He leaves alone the village's statements, and any that were out already.
  claim every at, before in old @record.entries {
    beadle.is_hers(old @record, at) or @record.entries[at] == before
  }

  // Every new strike is put down to him, and its ground applies.
  claim every at, entry in @record.entries {
    entry.strike == (old @record).entries[at].strike
      or (entry.strike is some(strike)
        and strike.objector == :beadle
        and @record.ground_applies(entry, strike.ground))
  }

  // Whatever still stands for the goose has been fully questioned, and is open to no objection.
  claim beadle.has_nothing_to_ask(@record) and beadle.has_no_objection(@record)

  var turn = List<BeadleMove>()
  while beadle.next_move(@record) is some(move) {
    invariant self == Hearing { ..old self, record: @record }
    invariant (old @record).leads_to(@record)

    decreases @record.entries.sum(entry => blanks(entry))

    proof if move.target() is some(at) { record.what_is_out_stays_out(old @record, @record, at) }
    spec earlier = @record.entries
    _ = @hear(move, :beadle)

    // The move changed one entry, and filled in one of its blanks.
    prove if move.target() is some(at) {
      @record.entries == earlier.with_item_at(at, @record.entries[at])
        and blanks(@record.entries[at]) < blanks(earlier[at])
    }

    turn.push(BeadleMove { move, record: @record })
  }

  @has_beadle_spoken = true
  turn
}

pub spec fn after_the_beadle(before: Hearing) -> Hearing {
  var after = before
  if not after.has_beadle_spoken { _ = after.hear_the_beadle() }
  after
}

// True if two hearings differ only in who is waiting, and in what they would say.
spec fn are_alike_inside(one: Hearing, other: Hearing) -> Bool {
  one.testimony == other.testimony
    and one.record == other.record
    and one.minutes_left == other.minutes_left
    and one.has_beadle_spoken == other.has_beadle_spoken
}

// Only claims call this. It isn't a spec function, since one can't assume that `play` returns.
fn played(before: Hearing, move: Move) -> (Outcome, Hearing) {
  require before.minutes_left > 0 and not before.has_beadle_spoken

  var after = before
  outcome = after.play(move)
  (outcome, after)
}

// Tallies and verdicts are worked out from the record, so they can't differ either.
pub proof fn those_outside_have_no_effect(one: Hearing, other: Hearing, move: Move) {
  require are_alike_inside(one, other) and move is not :call(_)
  require one.minutes_left > 0 and not one.has_beadle_spoken
  claim played(one, move).0 == played(other, move).0
  claim are_alike_inside(played(one, move).1, played(other, move).1)
}

// True if the record, as it stands, proves none of the counts.
pub fn Hearing.clears_the_goose(self) -> Bool {
  claim result
    == every count in 0..@trial.counts.size { not verdict.weigh(@record, count).is_proved() }

  for count in 0..@trial.counts.size {
    if verdict.weigh(@record, count).is_proved() { return false }
  }

  true
}
