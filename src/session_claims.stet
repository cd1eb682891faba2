// What's proved of the reply to each line. Nothing here is run.
part of session

spec fn understood(line: Str) -> Command? {
  if line.is_blank() { return none }
  command.parse(line) catch _ { return none }
}

// True if some of the advocate's minutes are used, and no judgment has been given.
spec fn Session.is_under_way(self) -> Bool {
  @phase == :sitting and @hearing.minutes_left < @hearing.trial.minutes
}

// True of a command that only reads, or that the court can't act on.
spec fn Session.is_free(self, order: Command) -> Bool {
  match order {
    :record | :notes | :witnesses | :hint | :help => true
    :move(move) => @phase != :sitting or not can_be_heard(@hearing, move)
    :undo => @phase != :sitting or not @undo.is_allowed(@hearing)
    :rest => @phase != :sitting
    :next => @position == docket.trials.size - 1 or @is_under_way()
    :next_trial => @position == docket.trials.size - 1
    :again | :quit => false
  }
}

spec fn after_move(before: Hearing, move: Move) -> Hearing {
  var after = before
  if after.minutes_left > 0 and not after.has_beadle_spoken { _ = after.play(move) }
  after
}

// `respond` claims each of these, of the game before and after the line that's read as `order`.

// Every answer and strike in the record was there already, or is the one that this line asks for,
// or is the Beadle's work on a statement for the goose, as this line ends the hearing.
spec fn answers_and_strikes_are_asked_for(
  before: Session,
  after: Session,
  order: Command?,
) -> Bool {
  every at, entry in after.hearing.record.entries {
    earlier = before.hearing.record.entries.get(at)
    is_his =
      before.phase == :sitting and after.phase == :judged and entry.statement.side == :defending
    (entry.basis is none or entry.basis == earlier?.basis or order == :move(:ask(at)) or is_his)
      and (entry.particulars is none
        or entry.particulars == earlier?.particulars
        or order == :move(:press(at))
        or is_his)
      and (entry.strike is none
        or entry.strike == earlier?.strike
        or (entry.strike is some(strike) and match strike.objector {
          :advocate => order == :move(:object(at, strike.ground))
          :beadle => is_his
        }))
  }
}

// Nobody comes in from outside unless this line calls them.
spec fn witnesses_enter_only_when_called(before: Session, after: Session, order: Command?) -> Bool {
  every at in after.hearing.trial.openings.size..after.hearing.record.entries.size {
    (order is not some(:again | :next | :next_trial) and at < before.hearing.record.entries.size)
      or order == :move(:call(after.hearing.record.entries[at].statement.witness))
      or after == before
  }
}

// The advocate's work is lost only by asking for another hearing, or by `undo`. While a hearing
// is under way, `next` alone doesn't ask for another.
spec fn work_is_kept(before: Session, after: Session, order: Command?) -> Bool {
  if order is not some(:again | :next_trial) and (order != :next or before.is_under_way()) {
    after.position == before.position
      and (order == :undo or before.hearing.record.leads_to(after.hearing.record))
  }
}

// What has left the record never comes back in that hearing, even by `undo`.
spec fn nothing_comes_back(before: Session, after: Session, order: Command?) -> Bool {
  if order is not some(:again | :next | :next_trial) {
    every at in 0..before.hearing.record.entries.size {
      if after.hearing.record.survives(at) { before.hearing.record.survives(at) }
    }
  }
}

// An `undo` that isn't refused puts back the hearing that was kept, and does nothing else.
spec fn undo_restores_the_hearing(before: Session, after: Session, order: Command?) -> Bool {
  if order == :undo and not before.is_free(:undo) {
    before.undo is :unused(_, kept) and after == Session { ..before, hearing: kept, undo: :spent }
  }
}

// Each move that's heard becomes the last move. Only a new hearing renews an `undo` that's spent.
spec fn undo_follows_the_last_move(before: Session, after: Session, order: Command?) -> Bool {
  if order is some(given) and not before.is_free(given) {
    match given {
      :move(move) if before.undo != :spent => after.undo == :unused(move, before.hearing)
      :again | :next | :next_trial => after.undo == :no_move_yet
      :undo => after.undo == :spent
      else => after.undo == before.undo
    }
  }
}

// A move is made once, and ends the hearing only by using up the time.
spec fn a_move_is_made_once(before: Session, after: Session, order: Command?) -> Bool {
  if order is some(:move(move)) and before.phase == :sitting {
    moved = after_move(before.hearing, move)
    if moved.minutes_left > 0 {
      after.hearing == moved and after.phase == :sitting
    } else {
      after.hearing == after_the_beadle(moved) and after.phase == :judged
    }
  }
}

// Resting has the record judged as the Beadle leaves it.
spec fn resting_ends_the_hearing(before: Session, after: Session, order: Command?) -> Bool {
  if order == :rest and before.phase == :sitting {
    after.hearing == after_the_beadle(before.hearing) and after.phase == :judged
  }
}

// Any line but `undo` gets the same reply, and leaves the same game, whatever has become of the
// `undo`. So once a move is taken back, the hearing goes on as if it had never been made. A hint
// may differ, but only by saying to use the `undo`.
//
// This is a proof. It's written as an ordinary function because a lemma can't call `respond`, which
// edits its arguments, and it's public so that it's proved although nothing calls it.
pub fn only_undo_and_hints_look_back(game: Session, line: Str) -> ProofOnly<Bool> {
  claim result

  var one = copy game, other = Session { ..game, undo: :spent }
  var reply = Page(), other_reply = Page()
  one.respond(edit reply, line)
  other.respond(edit other_reply, line)

  spec order = understood(line)
  spec suggests_undo =
    order == :hint and game.phase == :sitting and hint.consult(game.hearing, game.undo) == :undo
  proof_only(
    order == :undo
      or ((reply == other_reply or suggests_undo)
        and one.position == other.position
        and one.hearing == other.hearing
        and one.phase == other.phase)
  )
}
