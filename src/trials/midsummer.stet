// The second trial adds reasoning that can only be toppled, a view that another witness spoils, a
// sighting from another day, and hearsay for the goose, whose teller can be called.
import ../record { Obstacle, Particulars, Statement }
import ../trial { Count, FollowUp, Testimony, Trial }

const chase = 0
const cake = 1

pub fn script() -> Trial {
  var trial = Trial {
    title: "Midsummer: The Affair at the Fete",
    scene: """
      Marjorie is back. The Beadle has taken advice, and has brought experts: a witness who
      reasons from another statement is open to no objection, and stands as long as that statement
      does. There will not be time to strike everything. Choose.
      """,
    minutes: 35,
    counts: [
      Count {
        allegation: "she chased the baker round the tea tent",
        penalty: "She is barred from all tents for a year.",
      },
      Count {
        allegation: "she ruined the prize sponge cake",
        penalty: "She will pay the Cake Committee twelve eggs.",
      },
    ],
    epilogue: """
      That evening the vicar's spaniel is unwell behind the font, and it is found to be mostly
      jam. As for the baker, he had been sitting on a lettuce sandwich, and it was still attached.
      Marjorie only wanted a word.
      """,
  }

  _ = trial.add(Testimony {
    statement: Statement {
      witness: :baker,
      count: chase,
      words: "Three times round the tent we went, and she never once cut the corner.",
    },
    answer: """
      I saw her over my shoulder on every lap. She seemed to have her eye on the seat of my
      trousers.
      """,
    basis: :saw,
    when_pressed: FollowUp {
      answer: """
        On all four sides of the tea tent, in turn, at three o'clock on the day of the fete.
        Somebody gave me a rosette.
        """,
      particulars: Particulars { place: "all round the tea tent" },
    },
  })

  deckchair = "the deckchair by the rectory wall"
  colonel = trial.add(Testimony {
    statement: Statement {
      witness: :colonel,
      count: chase,
      words: "Bird came in low, out of the sun. Baker broke and ran.",
    },
    answer: "Observed it personally, this time. Learned my lesson. Had the field glasses with me.",
    basis: :saw,
    when_pressed: FollowUp {
      answer: """
        Day of the fete, fifteen hundred hours. Deckchair by the rectory wall. Never left my post
        all afternoon. Remarkably white sort of day, as I recall.
        """,
      particulars: Particulars { place: deckchair },
    },
  })

  tuck = trial.add(Testimony {
    statement: Statement {
      witness: :innkeeper,
      count: chase,
      words: "She came at him out of the sun. It's what they do.",
    },
    answer: "The Colonel took us through it in the saloon bar. The baker was the mustard pot.",
    basis: :repeated(colonel),
  })

  constable = trial.add(Testimony {
    statement: Statement {
      witness: :constable,
      count: chase,
      words: "The footprints are those of a goose in hot pursuit.",
    },
    answer: """
      Taken alone, they are merely the prints of a goose. But given the line of attack as deposed
      to by the Colonel, it follows that they are pursuing ones.
      """,
    basis: :reasoned(colonel),
  })

  nat = trial.add(Testimony {
    statement: Statement {
      witness: :thatcher,
      count: chase,
      words: "I seen that goose after that baker, with his scarf flying.",
    },
    answer: "With these two eyes. Well, chiefly this one.",
    basis: :saw,
    when_pressed: FollowUp {
      answer: """
        Up on the almshouse roof, I was, with a lovely clear view. I remember it particular,
        because I'd just knocked the icicles off my ladder and the carol singers was coming up the
        lane.
        """,
      particulars: Particulars { place: "the almshouse roof", other_day: "at Christmas" },
    },
  })

  pell = trial.add(Testimony {
    statement: Statement {
      witness: :postmistress,
      count: cake,
      words: "It is well known that the goose was alone with that sponge.",
    },
    answer: "Ribbon Annie, the peddler, mentioned it. On a postcard. Not to me, as such.",
    basis: :rumor(:peddler),
  })

  doctor = trial.add(Testimony {
    statement: Statement {
      witness: :doctor,
      count: cake,
      words: "The wound to the sponge is consistent with a beak.",
    },
    answer: """
      It is also consistent with a spoon, a snout or a small boy. But Mrs Pell has testified that
      the goose was alone with the deceased, so by elimination, a beak.
      """,
    basis: :reasoned(pell),
  })

  sudd = trial.add(Testimony {
    statement: Statement {
      witness: :laundress,
      count: cake,
      words: "There was a red stain on her front, and I know jam.",
    },
    answer: """
      I saw it myself. Raspberry. It wants cold water and salt, and she wouldn't hold still for
      either.
      """,
    basis: :saw,
    when_pressed: FollowUp {
      answer: """
        At my washing line, the afternoon of the fete. I'd had the big tablecloths up since noon,
        all along in front of the rectory wall. Some poor soul was sat behind them in a deckchair,
        snoring.
        """,
      particulars: Particulars {
        place: "the washing line",
        obstacle: Obstacle { place: deckchair, reason: "a row of tablecloths hung in front of it" },
      },
    },
  })

  larch = trial.add(Testimony {
    statement: Statement {
      witness: :teacher,
      count: cake,
      words: "The damage was consistent with a beak. That is E-N-T.",
    },
    answer: "They were Dr Fenn's words. I have since set them as dictation.",
    basis: :repeated(doctor),
  })

  _ = trial.add(Testimony {
    statement: Statement {
      witness: :vicar,
      count: cake,
      words: "It can only have been the goose. One need look no further.",
    },
    answer: """
      I neither saw nor heard anything. One simply takes it on faith. One would certainly not wish
      to go suspecting, for instance, dogs.
      """,
    basis: :guessed,
  })

  _ = trial.add(Testimony {
    statement: Statement {
      witness: :child,
      count: cake,
      side: :defending,
      words: "Marjorie never touched it. It was somebody with ears.",
    },
    answer: "My brother Wilf told me. He was under the table. He's been spoken to about it.",
    basis: :rumor(:brother),
  })

  trial.add_waiting(Testimony {
    statement: Statement {
      witness: :brother,
      count: cake,
      side: :defending,
      words: "It wasn't the goose. Geese don't wag.",
    },
    answer: "I saw it. I was as near as I am to you, only stickier.",
    basis: :saw,
    when_pressed: FollowUp {
      answer: """
        Under the cake table, on the day of the fete, from two till they found me. The sponge came
        down right in front of my nose. I was only there in case anything fell off.
        """,
      particulars: Particulars { place: "under the cake table" },
    },
  })

  trial.defense = [
    :ask(colonel),
    :ask(tuck),
    :ask(constable),
    :press(colonel),
    :ask(sudd),
    :press(sudd),
    :object(colonel, :blind),
    :ask(nat),
    :press(nat),
    :object(nat, :stale),
    :ask(pell),
    :ask(doctor),
    :ask(larch),
    :object(pell, :hearsay),
    :call(:brother),
  ]
  trial
}
