// Generated trials, for the cases that the scripts leave out: a witness who speaks twice or
// on both sides, a repeater on another count, and a count with no testimony.
import ./hearing { Hearing }
import ./record { Basis, Ground, Obstacle, Particulars, Side, Statement }
import ./trial { Count, FollowUp, Move, Testimony, Trial }
import ./village { Villager }

// There are few people, places and counts, so that statements often share them.
pub type Person = Int where 0 <= it <= 4
pub type Place = pump | roof
pub type Charge = Int where 0 <= it <= 1

pub type Knowledge =
  | saw(place: Place, is_stale: Bool, blocked: Place?)
  | repeated(u8)
  | rumor(Person)
  | guessed
  | reasoned(u8)

// How far the advocate goes with a statement. An attack tries every ground.
pub type Treatment = ignore | ask | press | attack

pub data Sketch {
  witness: Person,
  count: Charge,
  side: Side,
  knowledge: Knowledge,
  treatment: Treatment,
}

pub type Sketches = List<Sketch> where it.size <= 12

// A witness who waits outside. They speak for the goose, whatever side their sketch gives.
pub data Visitor { sketch: Sketch, is_called: Bool }

pub type Visitors = List<Visitor> where it.size <= 4

// Nobody waits twice.
fn distinct(visitors: [Visitor]) -> List<Visitor> {
  var kept = List<Visitor>()
  for visitor in visitors {
    if not kept.any(other => other.sketch.witness == visitor.sketch.witness) { kept.push(visitor) }
  }

  kept
}

fn Sketch.basis(self, at: Size) -> Basis {
  match @knowledge {
    :saw(_, _, _) => :saw
    :repeated(link) if at > 0 => :repeated(Int(link) % at)
    :reasoned(link) if at > 0 => :reasoned(Int(link) % at)
    :rumor(teller) => :rumor(Villager.all[teller])
    else => :guessed
  }
}

fn Sketch.follow_up(self) -> FollowUp? {
  :saw(place, is_stale, blocked) = @knowledge else return none
  FollowUp {
    answer: "I was at the {place.name}.",
    particulars: Particulars {
      place: place.name,
      other_day: if is_stale { "in June" } else { none },
      obstacle: blocked.map(spot => Obstacle { place: spot.name, reason: "there was fog" }),
    },
  }
}

// It can be built on any statement before position `at`.
fn Sketch.testimony(self, at: Size, words: Str) -> Testimony {
  Testimony {
    statement: Statement { witness: Villager.all[@witness], count: @count, side: @side, words },
    answer: "My answer is {@basis(at)}.",
    basis: @basis(at),
    when_pressed: @follow_up(),
  }
}

pub fn script(sketches: [Sketch], visitors: [Visitor] = []) -> Trial {
  var trial = Trial {
    title: "A trial",
    scene: "The court sits.",
    minutes: 1000,
    counts: [
      Count { allegation: "she ran", penalty: "She will walk." },
      Count { allegation: "she bit", penalty: "She will fast." },
    ],
    epilogue: "It was the spaniel.",
  }

  for at, sketch in sketches { _ = trial.add(sketch.testimony(at, "Tale {at + 1}.")) }
  for visitor in distinct(visitors) {
    sketch = Sketch { ..visitor.sketch, side: :defending }
    trial.add_waiting(sketch.testimony(sketches.size, "Plea {sketch.witness}."))
  }

  trial
}

fn Treatment.moves(self, at: Size) -> List<Move> {
  var made = List<Move>()
  if self != :ignore { made.push(:ask(at)) }
  if self is :press | :attack { made.push(:press(at)) }
  if self == :attack {
    for ground in Ground.all { made.push(:object(at, ground)) }
  }

  made
}

// Visitors are called last first, so that their numbers don't follow the script's order.
pub fn moves(sketches: [Sketch], visitors: [Visitor] = []) -> List<Move> {
  var made = List<Move>()
  for at, sketch in sketches { made.append(sketch.treatment.moves(at)) }
  for turn, visitor in distinct(visitors).filter(visitor => visitor.is_called).reversed() {
    made.push(:call(Villager.all[visitor.sketch.witness]))
    made.append(visitor.sketch.treatment.moves(sketches.size + turn))
  }

  made
}

pub fn played(sketches: [Sketch], visitors: [Visitor] = []) -> Hearing {
  var hearing = Hearing(script(sketches, visitors))
  for move in moves(sketches, visitors) { _ = hearing.play(move) }
  hearing
}

// A plain model of the law, which calls none of it. For each statement, this gives the person whose
// account it is, or none if it's out of the record.
pub fn surviving_origins(hearing: Hearing) -> List<Villager?> {
  var origins = List<Villager?>()
  for entry in hearing.record.entries {
    origin: Villager? = match entry.basis {
      _ if entry.strike is not none => none
      some(:repeated(earlier)) => origins[earlier]
      some(:reasoned(earlier)) if origins[earlier] is none => none
      some(:rumor(teller)) => teller
      else => entry.statement.witness
    }

    origins.push(origin)
  }

  origins
}

// The model's surviving statements on one side of a count, grouped by whose account they are.
pub fn accounts(hearing: Hearing, count: Size, side: Side) -> Map<Villager, List<Size>> {
  var by_source = Map<Villager, List<Size>>()
  for at, origin in surviving_origins(hearing) {
    statement = hearing.record.entries[at].statement
    if origin is some(source) and statement.count == count and statement.side == side {
      by_source.get_or_insert(source, []).push(at)
    }
  }

  by_source
}

pub fn has_a_defender(hearing: Hearing) -> Bool {
  [0, 1].any(count => not accounts(hearing, count, :defending).is_empty())
}
