// A trial in progress. Questions move facts from the script into the record, and the clock runs.
import ./record { Record, Strike }
import ./trial { Move, Trial }
import ./verdict

pub const question_minutes = 1
pub const objection_minutes = 5

pub type Outcome = answered | upheld | overruled | refused(Refusal)

// Why a move can't be made at all.
pub type Refusal =
  | no_such_statement
  | already_answered
  | not_asked_yet
  | not_an_eyewitness
  | already_out

pub type Hearing {
  pub readonly trial: Trial,
  pub readonly record: Record,
  pub readonly minutes_left: Size,
}
  // The record has nothing in it that the witnesses wouldn't say.
  claim @record.entries.size == @trial.testimony.size and every at, entry in @record.entries {
    entry.statement == @trial.testimony[at].statement
      and (entry.basis is none or entry.basis == @trial.testimony[at].basis)
      and (entry.particulars is none
        or entry.particulars == @trial.testimony[at].when_pressed?.particulars)
  }

pub fn Hearing.new(take trial: Trial) -> Hearing {
  claim result.trial == trial and result.minutes_left == trial.minutes
  claim every entry in result.record.entries {
    entry.basis is none and entry.particulars is none and entry.strike is none
  }

  record = Record(trial.testimony.map(testimony => testimony.statement))
  Hearing { minutes_left: trial.minutes, trial, record }
}

// The moves that the court has to hear, for the claim on `play`.
pub spec fn can_be_heard(record: Record, move: Move) -> Bool {
  match move {
    :ask(at) => record.entries.get(at) is some(entry) and entry.basis is none
    :press(at) =>
      record.entries.get(at) is some(entry) and entry.basis == :saw and entry.particulars is none
    :object(at, _) => record.survives(at)
  }
}

// This looks only at the record, so a refusal gives nothing away.
pub fn Hearing.refusal(self, move: Move) -> Refusal? {
  entry = @record.entries.get(move.target()) else return :no_such_statement
  match move {
    :ask(_) if entry.basis is not none => :already_answered
    :press(_) if entry.basis is none => :not_asked_yet
    :press(_) if entry.basis != :saw => :not_an_eyewitness
    :press(_) if entry.particulars is not none => :already_answered
    :object(at, _) if not @record.stands(at) => :already_out
    else => none
  }
}

pub fn Hearing.play(edit self, move: Move) -> Outcome {
  require @minutes_left > 0
  claim never panics except ["deep recursion"]
  claim (result is not :refused(_)) == can_be_heard(old @record, move)
  claim if result is :refused(_) {
    self == old self
  } else {
    @minutes_left == max(old @minutes_left - if move is :object(_, _) { 5 } else { 1 }, 0)
  }

  claim @trial == old @trial
  claim (old @record).leads_to(@record)

  // Nothing that the advocate does can bring a statement back.
  claim every at in 0..@record.entries.size {
    if @record.survives(at) { (old @record).survives(at) }
  } by {
    record.what_is_out_stays_out(old @record, @record, at)
  }

  // The court learns something, or strikes something, only by the move that asks for it.
  claim every at, before in old @record.entries {
    (@record.entries[at].basis == before.basis or move == :ask(at))
      and (@record.entries[at].particulars == before.particulars or move == :press(at))
      and (@record.entries[at].strike == before.strike
        or (result == :upheld and move is :object(target, _) and target == at))
  }

  // A witness who is asked has to say how they really know.
  claim if move is :ask(at) and at < @record.entries.size {
    @record.entries[at].basis == (old @trial).testimony[at].basis
  }

  // An eyewitness who is pressed has to give their own place, day and obstacle.
  claim if move is :press(at) and (old @record.entries).get(at)?.basis == :saw {
    (old @trial).testimony[at].when_pressed is some(follow_up)
      and @record.entries[at].particulars == follow_up.particulars
  }

  // Every objection to a statement in the record gets its ruling, however little time is left.
  claim if move is :object(at, ground) and (old @record).survives(at) {
    if (old @record).ground_applies(old @record.entries[at], ground) {
      result == :upheld
        and @record.entries[at].strike == Strike { ground, objector: :advocate }
        and not @record.survives(at)
    } else {
      result == :overruled and @record == old @record
    }
  }

  if @refusal(move) is some(reason) { return :refused(reason) }

  // A move that's begun before tea is heard in full.
  minutes = if move is :object(_, _) { objection_minutes } else { question_minutes }
  @minutes_left = max(@minutes_left - minutes, 0)

  match move {
    :ask(at) => @record.note_basis(at, @trial.testimony[at].basis)
    :press(at) => {
      follow_up = @trial.testimony[at].when_pressed else panic("every sighting has a follow-up")
      @record.note_particulars(at, follow_up.particulars)
    }
    :object(at, ground) => return if @record.object(at, ground, :advocate) {
      :upheld
    } else {
      :overruled
    }
  }

  :answered
}

// True if the record, as it stands, proves none of the counts.
pub fn Hearing.clears_the_goose(self) -> Bool {
  claim result
    == every count in 0..@trial.counts.size { not verdict.weigh(@record, count).is_proved() }

  for count in 0..@trial.counts.size {
    if verdict.weigh(@record, count).is_proved() { return false }
  }

  true
}
