// The script of a trial: the charge, and what each witness will say if they're asked.
import ./record { Basis, Ground, Particulars, Statement }
import ./village { Villager }

pub data Count {
  allegation: Text,  // This follows the word "that".
  penalty: Text,
}

pub data FollowUp { answer: Text, particulars: Particulars }

pub data Testimony {
  statement: Statement,
  answer: Text,  // The reply to "How do you know?"
  basis: Basis,
  when_pressed: FollowUp? = none,
} where (basis == :saw) == (when_pressed is not none)

// What can be done in court. A number is the position of a statement in the record.
pub type Move = ask(Size) | press(Size) | object(Size, Ground) | call(Villager)

pub fn Move.target(self) -> Size? {
  match self {
    :ask(at) | :press(at) | :object(at, _) => at
    :call(_) => none
  }
}

pub data Trial {
  title: Text,
  scene: Text,
  minutes: Size,
  counts: List<Count>,
  openings: List<Testimony> = [],  // The statements that are in the record from the start.
  waiting: List<Testimony> = [],   // What those outside would say for the goose.
  // One way to clear the goose of every count. Its own calls decide how statements are numbered.
  defense: List<Move> = [],
  epilogue: Text,  // What really happened, which is told after an acquittal.
}
  where (every at, given in openings { given.fits(at, counts.size) }) and every given in waiting {
    given.fits(openings.size, counts.size) and given.statement.side == :defending
  }

// Testimony has to bear on a count of the charge, and can be built only on an earlier statement.
pub fn Testimony.fits(self, at: Size, count_total: Size) -> Bool {
  if @basis.footing() is some(earlier) and earlier >= at { return false }
  @statement.count < count_total
}

// Returns the new statement's position, for later testimony to build on.
pub fn Trial.add(edit self, take testimony: Testimony) -> Size {
  require testimony.fits(@openings.size, @counts.size)

  @openings.push(testimony)
  @openings.size - 1
}

pub fn Trial.add_waiting(edit self, take testimony: Testimony) {
  require testimony.fits(@openings.size, @counts.size) and testimony.statement.side == :defending

  @waiting.push(testimony)
}
