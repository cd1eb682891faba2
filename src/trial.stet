// The script of a trial: the charge, and what each witness will say if they're asked.
import ./record { Basis, Ground, Particulars, Statement }

pub data Count {
  allegation: Text,  // This follows the word "that".
  penalty: Text,
}

pub data FollowUp { answer: Text, particulars: Particulars }

pub data Testimony {
  statement: Statement,
  answer: Text,  // The reply to "How do you know?"
  basis: Basis,
  when_pressed: FollowUp? = none,
} where (basis == :saw) == (when_pressed is not none)

// What the advocate can do about the statement at a position.
pub type Move = ask(Size) | press(Size) | object(Size, Ground)

pub fn Move.target(self) -> Size {
  match self {
    :ask(at) | :press(at) | :object(at, _) => at
  }
}

pub data Trial {
  title: Text,
  scene: Text,
  minutes: Size,
  counts: List<Count>,
  testimony: List<Testimony> = [],
  defense: List<Move> = [],  // One way to clear the goose of every count.
  epilogue: Text,            // What really happened, which is told after an acquittal.
} where every at, given in testimony { given.fits(at, counts.size) }

// Testimony has to bear on a count of the charge, and can be built only on an earlier statement.
fn Testimony.fits(self, at: Size, count_total: Size) -> Bool {
  if @basis.footing() is some(earlier) and earlier >= at { return false }
  @statement.count < count_total
}

// Returns the new statement's position, for later testimony to build on.
pub fn Trial.add(edit self, take testimony: Testimony) -> Size {
  require testimony.fits(@testimony.size, @counts.size)

  @testimony.push(testimony)
  @testimony.size - 1
}
