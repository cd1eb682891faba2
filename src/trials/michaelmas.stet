// In the third trial, statements are built on those of other counts. The goose's alibi rests on
// hearsay against her, which the advocate has to keep, and one obstacle is in nobody's way.
import ../record { Obstacle, Particulars, Statement }
import ../trial { Count, FollowUp, Testimony, Trial }

const ambush = 0
const chase = 1
const loaf = 2

pub fn script() -> Trial {
  var trial = Trial {
    title: "Michaelmas: The Millpond Outrage",
    scene: """
      The whole village has come. It is Michaelmas, a bad time to be a goose, and somebody in the
      gallery is holding an onion. Before you pull a statement down, see what is standing on it.
      Not all of that is your enemy.
      """,
    minutes: 35,
    counts: [
      Count {
        allegation: "she lay in wait in Mill Lane",
        penalty: "She is not to stand behind anything.",
      },
      Count {
        allegation: "she chased the baker into the millpond",
        penalty: "She is banished to Upper Puddle, where there is a swan.",
      },
      Count {
        allegation: "she took the harvest loaf from the church",
        penalty: "She will attend matins until Advent.",
      },
    ],
    epilogue: """
      The baker stops you in the porch, turning his hat round. The flapping behind him, he now
      thinks, was his own apron. He cannot swim, and something took him by the collar and towed
      him to the bank. Nobody ever asks the Reverend Mole's spaniel about the loaf. Next morning
      there is a bun on the edge of the pond, and every morning after. Marjorie chases him anyway.
      They both seem to expect it.
      """,
  }

  pell = trial.add(Testimony {
    statement: Statement {
      witness: :postmistress,
      count: ambush,
      words: "She was in that hedge from six till eight, with murder in her eye.",
    },
    answer: """
      Jem Dray passed her going out with the cart, and again coming back. He told me in the
      strictest confidence, so I have only told the queue.
      """,
    basis: :rumor(:carrier),
  })

  tuck = trial.add(Testimony {
    statement: Statement {
      witness: :innkeeper,
      count: ambush,
      words: "Murder in her eye, and a dock leaf on her head.",
    },
    answer: "Jem Dray told me over a pint. The dock leaf came with the third pint.",
    basis: :rumor(:carrier),
  })

  vicar = trial.add(Testimony {
    statement: Statement {
      witness: :vicar,
      count: ambush,
      words: "She had clothed herself with leaves. There is a precedent.",
    },
    answer: """
      I have it from Mr Tuck. I had looked in at the inn to see whether anybody was there who
      ought not to be.
      """,
    basis: :repeated(tuck),
  })

  colonel = trial.add(Testimony {
    statement: Statement {
      witness: :colonel,
      count: ambush,
      words: "Textbook ambush. Couldn't have laid it better myself.",
    },
    answer: """
      Simple deduction. Goose in a hedge is just a goose in a hedge. But Tuck says dock leaf.
      Camouflage! No leaf, no ambush, I grant you.
      """,
    basis: :reasoned(tuck),
  })

  baker = trial.add(Testimony {
    statement: Statement {
      witness: :baker,
      count: chase,
      words: "She was at my heels all the way to the water. I know that flap.",
    },
    answer: """
      I didn't look round this time. I've learned it only slows you down. Something flapped, and I
      thought, well, who else would it be?
      """,
    basis: :guessed,
  })

  doctor = trial.add(Testimony {
    statement: Statement {
      witness: :doctor,
      count: chase,
      words: "The baker's collar bears the marks of a hostile beak.",
    },
    answer: """
      The marks are a beak's, certainly. That it was hostile I infer from Mr Bannock's evidence
      that she was pursuing him. Medicine cannot otherwise tell.
      """,
    basis: :reasoned(baker),
  })

  footbridge = "the footbridge"
  nat = trial.add(Testimony {
    statement: Statement {
      witness: :thatcher,
      count: chase,
      words: "In went the baker and in went the goose, same as I dreamed it.",
    },
    answer: "Oh, I dreamed it after. First I seen it. I don't get much to dream about.",
    basis: :saw,
    when_pressed: FollowUp {
      answer: """
        Top of the mill roof, Michaelmas morning, and I'm sure of it this time, for I'd tied a
        knot. Clear as gin up there, and over the pond too. But the mist was lying that thick on
        the footbridge, all I could see of it was an umbrella.
        """,
      particulars: Particulars {
        place: "the mill roof",
        obstacle: Obstacle { place: footbridge, reason: "it was buried in mist" },
      },
    },
  })

  larch = trial.add(Testimony {
    statement: Statement {
      witness: :teacher,
      count: chase,
      words: "I observed the pursuit distinctly, from the church to the pond.",
    },
    answer: """
      I saw it. I have eyes in the back of my head, as any child will tell you, and on this
      occasion I used the front ones.
      """,
    basis: :saw,
    when_pressed: FollowUp {
      answer: """
        On the footbridge, at a quarter past eight on Michaelmas morning, standing up straight.
        """,
      particulars: Particulars { place: footbridge },
    },
  })

  sudd = trial.add(Testimony {
    statement: Statement {
      witness: :laundress,
      count: chase,
      words: "It was a pursuit, and a distinct one.",
    },
    answer: "Miss Larch said so, when she brought her collars in. You don't argue with Miss Larch.",
    basis: :repeated(larch),
  })

  constable = trial.add(Testimony {
    statement: Statement {
      witness: :constable,
      count: loaf,
      words: "I observed the accused proceeding from the church with bread.",
    },
    answer: "I saw it in person, and made a note at the time.",
    basis: :saw,
    when_pressed: FollowUp {
      answer: """
        I shall consult my notebook. 'Church path. Fine and clear. Goose, one, with bun, one, hot,
        cross. Daffodils coming on nicely.'
        """,
      particulars: Particulars { place: "the church path", other_day: "at Easter" },
    },
  })

  crumbs = trial.add(Testimony {
    statement: Statement {
      witness: :innkeeper,
      count: loaf,
      words: "There's a trail of crumbs that says she had it with her.",
    },
    answer: """
      Crumbs from the church to the pond. And which way does Miss Larch say the goose ran? Church
      to the pond. I worked that out by myself. I had to sit down.
      """,
    basis: :reasoned(larch),
  })

  _ = trial.add(Testimony {
    statement: Statement {
      witness: :vicar,
      count: loaf,
      words: "At seven, something low and white went out with the loaf.",
    },
    answer: "I beheld it myself. I prefer to think of it as a goose.",
    basis: :saw,
    when_pressed: FollowUp {
      answer: """
        In the pulpit, on Michaelmas morning, rehearsing. One sees everything from there. It is
        the great sorrow of the position.
        """,
      particulars: Particulars { place: "the pulpit" },
    },
  })

  _ = trial.add(Testimony {
    statement: Statement {
      witness: :laundress,
      count: loaf,
      words: "She had poppy seeds all down her that morning.",
    },
    answer: "Saw them myself. They get into the down and you never shift them.",
    basis: :saw,
    when_pressed: FollowUp {
      answer: """
        On the millpond bank, Michaelmas morning, waiting for the baker's wet things. I'd come
        from doing the harvest flowers. We'd piled the marrows so high you couldn't see a thing
        from the choir stalls.
        """,
      particulars: Particulars {
        place: "the millpond bank",
        obstacle: Obstacle { place: "the choir stalls", reason: "they were walled in by marrows" },
      },
    },
  })

  _ = trial.add(Testimony {
    statement: Statement {
      witness: :child,
      count: loaf,
      side: :defending,
      words: "She can't have. She was somewhere else.",
    },
    answer: """
      The loaf went at seven, and Mrs Pell says Marjorie was in the hedge from six till eight.
      Seven is in between. We've done that.
      """,
    basis: :reasoned(pell),
  })

  trial.defense = [
    :ask(pell),
    :ask(tuck),
    :ask(vicar),
    :ask(colonel),
    :object(tuck, :hearsay),
    :ask(baker),
    :ask(doctor),
    :object(baker, :guesswork),
    :ask(larch),
    :press(larch),
    :ask(nat),
    :press(nat),
    :ask(sudd),
    :ask(crumbs),
    :object(larch, :blind),
    :ask(constable),
    :press(constable),
    :object(constable, :stale),
  ]
  trial
}
