// The whole game, as a function from the player's lines to pages of output.
part session_claims

import ./clerk
import ./command { Command }
import ./courtroom
import ./docket
import ./hearing { Hearing, after_the_beadle, can_be_heard }
import ./help
import ./hint
import ./judgment
import ./page { Page }
import ./prompt
import ./refusal
import ./trial { Move }
import ./undo { Undo }

pub type Phase = sitting | judged | left

pub type Session {
  pub readonly position: Size,  // Which trial of the docket this is.
  pub readonly hearing: Hearing,
  undo: Undo,
  pub readonly phase: Phase,
}
  // The court never sits past teatime, or after the Beadle's turn.
  claim if @phase == :sitting { @hearing.minutes_left > 0 and not @hearing.has_beadle_spoken }
  // What's kept for `undo` is the hearing of exactly one move ago.
  claim if @phase == :sitting and @undo is :unused(move, before) {
    before.minutes_left > @hearing.minutes_left
      and not before.has_beadle_spoken
      and @hearing == after_move(before, move)
      and before.record.leads_to(@hearing.record)
  }

pub fn start(edit out: Page) -> Session {
  out.heading("The Village Versus the Goose")
  help.write(edit out)
  session = open_trial(edit out, 0)
  session.write_prompt(edit out)
  session
}

fn open_trial(edit out: Page, position: Size) -> Session {
  hearing = Hearing(docket.trials[position])
  out.heading(hearing.trial.title)
  out.paragraph(hearing.trial.scene)
  clerk.write_record(edit out, hearing)
  Session { position, hearing, undo: :no_move_yet, phase: :sitting }
}

pub fn Session.respond(edit self, edit out: Page, line: Str) {
  spec order = understood(line)
  claim if order is none { self == old self }
  claim if order is some(given) and (old self).is_free(given) { self == old self }
  claim answers_and_strikes_are_asked_for(old self, self, order)
  claim witnesses_enter_only_when_called(old self, self, order)
  claim work_is_kept(old self, self, order)
  claim nothing_comes_back(old self, self, order)
  claim undo_restores_the_hearing(old self, self, order)
  claim undo_follows_the_last_move(old self, self, order)
  claim a_move_is_made_once(old self, self, order)
  claim resting_ends_the_hearing(old self, self, order)

  if line.is_blank() { return }

  _ = @obey(edit out, command.parse(line)) catch mistake {
    refusal.write_mistake(edit out, @hearing, mistake)
  }

  @write_prompt(edit out)
}

fn Session.obey(edit self, edit out: Page, order: Command) {
  match order {
    :move(_) | :undo | :rest | :hint if @phase != :sitting =>
      out.paragraph("Judgment has been given, and the court is at tea.")
    :move(move) => {
      @undo.prepare_for(@hearing, move)
      courtroom.play(edit out, edit @hearing, move)
      if @hearing.minutes_left == 0 {
        out.paragraph("The urn is wheeled in. The hearing is over.")
        conclude(edit out, edit @hearing, edit @phase)
      }
    }
    :undo => courtroom.take_back(edit out, edit @hearing, edit @undo)
    :rest => {
      out.paragraph(
        "You sit down. Marjorie was on the chair, and the court waits while this is resolved."
      )
      conclude(edit out, edit @hearing, edit @phase)
    }
    :record => clerk.write_record(edit out, @hearing)
    :notes => clerk.write_notes(edit out, @hearing)
    :witnesses => clerk.write_witnesses(edit out, @hearing.still_waiting())
    :hint => out.paragraph(hint.describe(@hearing, hint.consult(@hearing, @undo)))
    :again => self = open_trial(edit out, @position)
    :next | :next_trial if @is_last() =>
      out.paragraph("That is all the charges there are. For now.")
    :next if @has_work_to_lose() => out.paragraph(
      "The court is still sitting. You can rest, and hear the judgment, or type next trial to leave this one unfinished."
    )
    :next | :next_trial => self = open_trial(edit out, @position + 1)
    :help => help.write(edit out)
    :quit => {
      out.paragraph("The court is adjourned. Marjorie follows you home.")
      @phase = :left
    }
  }
}

fn Session.is_last(self) -> Bool { @position == docket.trials.size - 1 }

// True if going on to the next trial would drop a hearing that the advocate has spent minutes on.
fn Session.has_work_to_lose(self) -> Bool {
  @phase == :sitting and @hearing.minutes_left < @hearing.trial.minutes
}

// Ends the hearing, with the Beadle's turn and the judgment. This isn't a method, since a Session
// that's still sitting at teatime breaks its type's claim, and so can't be passed on whole.
fn conclude(edit out: Page, edit hearing: Hearing, edit phase: Phase) {
  claim hearing == after_the_beadle(old hearing) and phase == :judged

  // These follow from that, and are what the claims on `respond` need of it.
  claim hearing.trial == old hearing.trial
    and hearing.record.entries.size == old hearing.record.entries.size
  claim (old hearing.record).leads_to(hearing.record)
  claim every at, entry in hearing.record.entries {
    before = (old hearing.record.entries)[at]
    (entry == before or entry.statement.side == :defending)
      and (entry.strike == before.strike or entry.strike?.objector == :beadle)
  }

  phase = :judged
  courtroom.hear_the_beadle(edit out, edit hearing)
  judgment.write(edit out, hearing.record, hearing.trial.counts)
  out.heading("Afterward")
  out.paragraph(
    if hearing.clears_the_goose() {
      hearing.trial.epilogue
    } else {
      "Marjorie gives you a long look, first with one eye and then with the other. It could have been won."
    }
  )
}

fn Session.write_prompt(self, edit out: Page) {
  match @phase {
    :sitting => prompt.write_sitting(edit out, @hearing)
    :judged => prompt.write_risen(edit out, @is_last())
    :left => {}
  }
}
