// Generated trials, for the cases that the three scripts leave out: a witness who speaks twice or
// on both sides, a repeater on another count, and a count with no testimony.
import ./hearing { Hearing }
import ./record { Basis, Ground, Obstacle, Particulars, Side, Statement }
import ./trial { Count, FollowUp, Move, Testimony, Trial }
import ./village { Villager }

// There are few people, places and counts, so that statements often share them.
pub type Person = Int where 0 <= it <= 4
pub type Place = pump | roof
pub type Charge = Int where 0 <= it <= 1

pub type Knowledge =
  | saw(place: Place, is_stale: Bool, blocked: Place?)
  | repeated(u8)
  | rumor(Person)
  | guessed
  | reasoned(u8)

// How far the advocate goes with a statement. An attack tries every ground.
pub type Treatment = ignore | ask | press | attack

pub data Sketch {
  witness: Person,
  count: Charge,
  side: Side,
  knowledge: Knowledge,
  treatment: Treatment,
}

pub type Sketches = List<Sketch> where it.size <= 12

fn Sketch.basis(self, at: Size) -> Basis {
  match @knowledge {
    :saw(_, _, _) => :saw
    :repeated(link) if at > 0 => :repeated(Int(link) % at)
    :reasoned(link) if at > 0 => :reasoned(Int(link) % at)
    :rumor(teller) => :rumor(Villager.all[teller])
    else => :guessed
  }
}

fn Sketch.follow_up(self) -> FollowUp? {
  :saw(place, is_stale, blocked) = @knowledge else return none
  FollowUp {
    answer: "I was at the {place.name}.",
    particulars: Particulars {
      place: place.name,
      other_day: if is_stale { "in June" } else { none },
      obstacle: blocked.map(spot => Obstacle { place: spot.name, reason: "there was fog" }),
    },
  }
}

pub fn script(sketches: [Sketch]) -> Trial {
  var trial = Trial {
    title: "A trial",
    scene: "The court sits.",
    minutes: 1000,
    counts: [
      Count { allegation: "she ran", penalty: "She will walk." },
      Count { allegation: "she bit", penalty: "She will fast." },
    ],
    epilogue: "It was the spaniel.",
  }

  for at, sketch in sketches {
    _ = trial.add(Testimony {
      statement: Statement {
        witness: Villager.all[sketch.witness],
        count: sketch.count,
        side: sketch.side,
        words: "Tale {at + 1}.",
      },
      answer: "My answer is {sketch.basis(at)}.",
      basis: sketch.basis(at),
      when_pressed: sketch.follow_up(),
    })
  }

  trial
}

pub fn moves(sketches: [Sketch]) -> List<Move> {
  var made = List<Move>()
  for at, sketch in sketches {
    if sketch.treatment != :ignore { made.push(:ask(at)) }
    if sketch.treatment is :press | :attack { made.push(:press(at)) }
    if sketch.treatment == :attack {
      for ground in Ground.all { made.push(:object(at, ground)) }
    }
  }

  made
}

pub fn played(sketches: [Sketch]) -> Hearing {
  var hearing = Hearing(script(sketches))
  for move in moves(sketches) { _ = hearing.play(move) }
  hearing
}

// A plain model of the law, which calls none of it. For each statement, this gives the person whose
// account it is, or none if it's out of the record.
pub fn surviving_origins(hearing: Hearing) -> List<Villager?> {
  var origins = List<Villager?>()
  for entry in hearing.record.entries {
    origin: Villager? = match entry.basis {
      _ if entry.strike is not none => none
      some(:repeated(earlier)) => origins[earlier]
      some(:reasoned(earlier)) if origins[earlier] is none => none
      some(:rumor(teller)) => teller
      else => entry.statement.witness
    }

    origins.push(origin)
  }

  origins
}

// The model's surviving statements on one side of a count, grouped by whose account they are.
pub fn accounts(hearing: Hearing, count: Size, side: Side) -> Map<Villager, List<Size>> {
  var by_source = Map<Villager, List<Size>>()
  for at, origin in surviving_origins(hearing) {
    statement = hearing.record.entries[at].statement
    if origin is some(source) and statement.count == count and statement.side == side {
      by_source.get_or_insert(source, []).push(at)
    }
  }

  by_source
}
