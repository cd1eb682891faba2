// The whole game, as a function from the player's lines to pages of output.
import ./clerk
import ./command { Command, Mistake }
import ./courtroom
import ./docket
import ./hearing { Hearing, after_the_beadle, can_be_heard }
import ./help
import ./hint
import ./judgment
import ./page { Page }
import ./prompt
import ./trial { Move }
import ./undo { Undo }

pub type Phase = sitting | judged | left

pub type Session {
  pub readonly position: Size,  // Which trial of the docket this is.
  pub readonly hearing: Hearing,
  undo: Undo,
  pub readonly phase: Phase,
}
  // The court never sits past teatime, or after the Beadle's turn.
  claim if @phase == :sitting { @hearing.minutes_left > 0 and not @hearing.has_beadle_spoken }
  // What's kept for `undo` is the hearing of exactly one move ago.
  claim if @phase == :sitting and @undo is :unused(move, before) {
    before.minutes_left > @hearing.minutes_left
      and not before.has_beadle_spoken
      and @hearing == after_move(before, move)
      and before.record.leads_to(@hearing.record)
  }

pub fn start(edit out: Page) -> Session {
  out.heading("The Village Versus the Goose")
  help.write(edit out)
  session = open_trial(edit out, 0)
  session.write_prompt(edit out)
  session
}

fn open_trial(edit out: Page, position: Size) -> Session {
  hearing = Hearing(docket.trials[position])
  out.heading(hearing.trial.title)
  out.paragraph(hearing.trial.scene)
  clerk.write_record(edit out, hearing)
  Session { position, hearing, undo: :no_move_yet, phase: :sitting }
}

spec fn understood(line: Str) -> Command? {
  if line.is_blank() { return none }
  command.parse(line) catch _ { return none }
}

// True if some of the advocate's minutes are used, and no judgment has been given.
spec fn Session.is_under_way(self) -> Bool {
  @phase == :sitting and @hearing.minutes_left < @hearing.trial.minutes
}

// True of a command that only reads, or that the court can't act on.
spec fn Session.is_free(self, order: Command) -> Bool {
  match order {
    :record | :notes | :witnesses | :hint | :help => true
    :move(move) => @phase != :sitting or not can_be_heard(@hearing, move)
    :undo => @phase != :sitting or not @undo.is_allowed(@hearing)
    :rest => @phase != :sitting
    :next => @position == docket.trials.size - 1 or @is_under_way()
    :next_trial => @position == docket.trials.size - 1
    :again | :quit => false
  }
}

spec fn after_move(before: Hearing, move: Move) -> Hearing {
  var after = before
  if after.minutes_left > 0 and not after.has_beadle_spoken { _ = after.play(move) }
  after
}

pub fn Session.respond(edit self, edit out: Page, line: Str) {
  spec order = understood(line)
  claim if order is none { self == old self }
  claim if order is some(given) and (old self).is_free(given) { self == old self }

  // Every answer and strike in the record was there already, or is the one that this line asks for,
  // or is the Beadle's work on a statement for the goose, as this line ends the hearing.
  claim every at, entry in @hearing.record.entries {
    before = (old @hearing.record.entries).get(at)
    is_his = old @phase == :sitting and @phase == :judged and entry.statement.side == :defending
    (entry.basis is none or entry.basis == before?.basis or order == :move(:ask(at)) or is_his)
      and (entry.particulars is none
        or entry.particulars == before?.particulars
        or order == :move(:press(at))
        or is_his)
      and (entry.strike is none
        or entry.strike == before?.strike
        or (entry.strike is some(strike) and match strike.objector {
          :advocate => order == :move(:object(at, strike.ground))
          :beadle => is_his
        }))
  }

  // Nobody comes in from outside unless this line calls them.
  claim every at in @hearing.trial.testimony.size..@hearing.record.entries.size {
    (order is not some(:again | :next | :next_trial) and at < old @hearing.record.entries.size)
      or order == :move(:call(@hearing.record.entries[at].statement.witness))
      or self == old self
  }

  // The advocate's work is lost only by asking for another hearing, or by `undo`. While a hearing
  // is under way, `next` alone doesn't ask for another.
  claim if order is not some(:again | :next_trial)
      and (order != :next or (old self).is_under_way()) {
    @position == old @position
      and (order == :undo or (old @hearing.record).leads_to(@hearing.record))
  }

  // What has left the record never comes back in that hearing, even by `undo`.
  claim if order is not some(:again | :next | :next_trial) {
    every at in 0..old @hearing.record.entries.size {
      if @hearing.record.survives(at) { (old @hearing.record).survives(at) }
    }
  }

  // An `undo` that isn't refused puts back the hearing that was kept, and does nothing else.
  claim if order == :undo and not (old self).is_free(:undo) {
    old @undo is :unused(_, before)
      and self == Session { ..old self, hearing: before, undo: :spent }
  }

  // Each move that's heard becomes the last move. Only a new hearing renews an `undo` that's spent.
  claim if order is some(given) and not (old self).is_free(given) {
    match given {
      :move(move) if old @undo != :spent => @undo == :unused(move, old @hearing)
      :again | :next | :next_trial => @undo == :no_move_yet
      :undo => @undo == :spent
      else => @undo == old @undo
    }
  }

  // A move is made once, and ends the hearing only by using up the time.
  claim if order is some(:move(move)) and old @phase == :sitting {
    moved = after_move(old @hearing, move)
    if moved.minutes_left > 0 {
      @hearing == moved and @phase == :sitting
    } else {
      @hearing == after_the_beadle(moved) and @phase == :judged
    }
  }

  // Resting has the record judged as the Beadle leaves it.
  claim if order == :rest and old @phase == :sitting {
    @hearing == after_the_beadle(old @hearing) and @phase == :judged
  }

  if line.is_blank() { return }

  _ = @obey(edit out, command.parse(line)) catch mistake { @write_advice(edit out, mistake) }
  @write_prompt(edit out)
}

// True if `line` gets the same reply, and leaves the same game, whatever has become of the `undo`.
// So once a move is taken back, the hearing goes on as if it had never been made. A hint may
// differ, but only by saying to use the `undo`.
pub fn only_undo_looks_back(game: Session, line: Str) -> ProofOnly<Bool> {
  claim result

  var one = copy game, other = Session { ..game, undo: :spent }
  var reply = Page(), other_reply = Page()
  one.respond(edit reply, line)
  other.respond(edit other_reply, line)

  order: Command? = command.parse(line) catch _ { none }
  suggests_undo =
    order == :hint and game.phase == :sitting and hint.consult(game.hearing, game.undo) == :undo
  proof_only(
    understood(line) == :undo
      or ((reply == other_reply or suggests_undo)
        and one.position == other.position
        and one.hearing == other.hearing
        and one.phase == other.phase)
  )
}

fn Session.obey(edit self, edit out: Page, order: Command) {
  match order {
    :move(_) | :undo | :rest | :hint if @phase != :sitting =>
      out.paragraph("Judgment has been given, and the court is at tea.")
    :move(move) => {
      @undo.prepare_for(@hearing, move)
      courtroom.play(edit out, edit @hearing, move)
      if @hearing.minutes_left == 0 {
        out.paragraph("The urn is wheeled in. The hearing is over.")
        conclude(edit out, edit @hearing, edit @phase)
      }
    }
    :undo => courtroom.take_back(edit out, edit @hearing, edit @undo)
    :rest => {
      out.paragraph(
        "You sit down. Marjorie was on the chair, and the court waits while this is resolved."
      )
      conclude(edit out, edit @hearing, edit @phase)
    }
    :record => clerk.write_record(edit out, @hearing)
    :notes => clerk.write_notes(edit out, @hearing)
    :witnesses => clerk.write_witnesses(edit out, @hearing.still_waiting())
    :hint => out.paragraph(hint.describe(@hearing, hint.consult(@hearing, @undo)))
    :again => self = open_trial(edit out, @position)
    :next | :next_trial if @is_last() =>
      out.paragraph("That is all the charges there are. For now.")
    :next if @has_work_to_lose() => out.paragraph(
      "The court is still sitting. You can rest, and hear the judgment, or type next trial to leave this one unfinished."
    )
    :next | :next_trial => self = open_trial(edit out, @position + 1)
    :help => help.write(edit out)
    :quit => {
      out.paragraph("The court is adjourned. Marjorie follows you home.")
      @phase = :left
    }
  }
}

fn Session.is_last(self) -> Bool { @position == docket.trials.size - 1 }

// True if going on to the next trial would drop a hearing that the advocate has spent minutes on.
fn Session.has_work_to_lose(self) -> Bool {
  @phase == :sitting and @hearing.minutes_left < @hearing.trial.minutes
}

// Ends the hearing, with the Beadle's turn and the judgment. This isn't a method, since a Session
// that's still sitting at teatime breaks its type's claim, and so can't be passed on whole.
fn conclude(edit out: Page, edit hearing: Hearing, edit phase: Phase) {
  claim hearing == after_the_beadle(old hearing) and phase == :judged

  // These follow from that, and are what the claims on `respond` need of it.
  claim hearing.trial == old hearing.trial
    and hearing.record.entries.size == old hearing.record.entries.size
  claim (old hearing.record).leads_to(hearing.record)
  claim every at, entry in hearing.record.entries {
    before = (old hearing.record.entries)[at]
    (entry == before or entry.statement.side == :defending)
      and (entry.strike == before.strike or entry.strike?.objector == :beadle)
  }

  phase = :judged
  courtroom.hear_the_beadle(edit out, edit hearing)
  judgment.write(edit out, hearing.record, hearing.trial.counts)
  out.heading("Afterward")
  out.paragraph(
    if hearing.clears_the_goose() {
      hearing.trial.epilogue
    } else {
      "Marjorie gives you a long look, first with one eye and then with the other. It could have been won."
    }
  )
}

fn Session.write_advice(self, edit out: Page, mistake: Mistake) {
  out.paragraph(mistake.advice)
  if mistake == :no_name { clerk.write_names(edit out, @hearing.still_waiting()) }
}

fn Session.write_prompt(self, edit out: Page) {
  match @phase {
    :sitting => prompt.write_sitting(edit out, @hearing)
    :judged => prompt.write_risen(edit out, @is_last())
    :left => {}
  }
}
