// The last trial can't be won without calling witnesses. Jem Dray can blind the baker, Old Nat has
// the wrong day, and Dr Fenn is needed, but is blinded in turn if Miss Larch is pressed.
import ../record { Obstacle, Particulars, Statement }
import ../trial { Count, FollowUp, Testimony, Trial }

const chase = 0
const pudding = 1
const raffle = 2

pub fn script() -> Trial {
  var trial = Trial {
    title: "Christmas: The Donkey, the Pudding and the Prize",
    scene: """
      It is Christmas, a worse time to be a goose. Four people are stamping their feet in the
      porch, and you will need some of them. There is no time to ask everything, and not every
      answer is your friend. The Beadle may not question his own witnesses, and has been heard to
      call this a pity, since one of them could tell you so much about windows.
      """,
    minutes: 35,
    counts: [
      Count {
        allegation: "she chased the baker through the Nativity play",
        penalty: "She is to keep ten yards from any manger.",
      },
      Count {
        allegation: "she made away with the parish pudding",
        penalty: "She will return the sixpence, as and when it appears.",
      },
      Count {
        allegation: "she absconded from the raffle, in which she was first prize",
        penalty: "She will be raffled again at Easter, as second prize.",
      },
    ],
    epilogue: """
      On Boxing Day the vicar's spaniel produces a sixpence, and the Reverend Mole is very quiet
      for a week. Marjorie was never after the baker: she had been cast as the angel, and he was
      in her light. He had bought every raffle ticket but one, and when that one came up, he
      committed the only crime of his life. She has her Christmas dinner at the bakery, and is the
      first goose in the history of the parish to get down from the table afterward.
      """,
  }

  hindquarters = "the back half of the donkey"
  baker = trial.add(Testimony {
    statement: Statement {
      witness: :baker,
      count: chase,
      words: "I hate to say it, after the millpond, but she came up the aisle after me.",
    },
    answer: "I saw her. I was in the play, you understand. It was not a speaking part.",
    basis: :saw,
    when_pressed: FollowUp {
      answer: """
        In the back half of the donkey, on Christmas Eve. There's a flap under the tail, for
        looking out of. There always has been. You needn't go asking the front half.
        """,
      particulars: Particulars { place: hindquarters },
    },
  })

  tuck = trial.add(Testimony {
    statement: Statement {
      witness: :innkeeper,
      count: chase,
      words: "Right up the aisle she came, and no booking.",
    },
    answer: """
      Mr Bannock told me, once we'd got him unbuttoned. I was playing the innkeeper, so I was round
      the back, being told I wasn't convincing.
      """,
    basis: :repeated(baker),
  })

  colonel = trial.add(Testimony {
    statement: Statement {
      witness: :colonel,
      count: chase,
      words: "Attack on the rear of a baggage train. Sound tactics.",
    },
    answer: """
      Missed it myself. Second Wise Man. Crown came down. But Bannock puts her behind him, and
      anything behind a column is attacking it. Staff College.
      """,
    basis: :reasoned(baker),
  })

  _ = trial.add(Testimony {
    statement: Statement {
      witness: :laundress,
      count: chase,
      words: "She went through those shepherds like a dose of soda.",
    },
    answer: "I saw it, and I couldn't look away. Those were my tea towels they had on.",
    basis: :saw,
    when_pressed: FollowUp {
      answer: """
        At the vestry door, on Christmas Eve, with a mouthful of pins. I could see the whole
        heavenly host, and every mark on it.
        """,
      particulars: Particulars { place: "the vestry door" },
    },
  })

  _ = trial.add(Testimony {
    statement: Statement {
      witness: :postmistress,
      count: chase,
      words: "She pursued him as far as Bethlehem, which is two stamps.",
    },
    answer: "I saw it for myself. There were no shutters, before you start.",
    basis: :saw,
    when_pressed: FollowUp {
      answer: "In the front pew, on Christmas Eve. My hat had been there since Tuesday.",
      particulars: Particulars { place: "the front pew" },
    },
  })

  pell = trial.add(Testimony {
    statement: Statement {
      witness: :postmistress,
      count: pudding,
      words: "She had been planning it since November.",
    },
    answer: """
      Young Wilf says so, in his letter to Father Christmas, under 'People Worse Than Me'. It was
      insufficiently addressed, so I was obliged to open it.
      """,
    basis: :rumor(:brother),
  })

  constable = trial.add(Testimony {
    statement: Statement {
      witness: :constable,
      count: pudding,
      words: "Extensive inquiries have shown the offense to be premeditated.",
    },
    answer: "I inquired of Mrs Pell. The reply was extensive.",
    basis: :repeated(pell),
  })

  surgery = "the surgery window"
  _ = trial.add(Testimony {
    statement: Statement {
      witness: :teacher,
      count: pudding,
      words: "I had just finished the windows when I saw her walk round it, estimating.",
    },
    answer: """
      I saw it on my way home. The infants and I had been decorating people's windows, and in one
      case we were extremely thorough. Do press me about it. The Beadle particularly hopes that
      you will.
      """,
    basis: :saw,
    when_pressed: FollowUp {
      answer: """
        By the rectory gate, on Christmas Eve, with the paste bucket. We had just done the surgery
        window in cotton wool snow, three layers, right into the corners. Nobody could have seen a
        thing through it. I gave it ten out of ten.
        """,
      particulars: Particulars {
        place: "the rectory gate",
        obstacle: Obstacle { place: surgery, reason: "it was three layers deep in cotton wool" },
      },
    },
  })

  _ = trial.add(Testimony {
    statement: Statement {
      witness: :vicar,
      count: pudding,
      words: "I found her standing in the empty basin.",
    },
    answer: """
      I beheld it, alas. My spaniel was there before me, and was so distressed that he had to lie
      on his side.
      """,
    basis: :saw,
    when_pressed: FollowUp {
      answer: """
        On the scullery step, on Christmas Eve. I had come to bless the pudding, and had brought a
        small spoon.
        """,
      particulars: Particulars { place: "the scullery step" },
    },
  })

  brandy = trial.add(Testimony {
    statement: Statement {
      witness: :innkeeper,
      count: pudding,
      words: "She's been laying in brandy for it, too.",
    },
    answer: """
      Mrs Pell says she's been planning it since November. Well, my brandy's been going down since
      November. It's either that or it's me.
      """,
    basis: :reasoned(pell),
  })

  _ = trial.add(Testimony {
    statement: Statement {
      witness: :colonel,
      count: raffle,
      words: "Went to collect my winnings. Met them coming out.",
    },
    answer: "Saw it personally. Pink ticket, number forty-one. Had already bought the sage.",
    basis: :saw,
    when_pressed: FollowUp {
      answer: """
        On the hall steps, Christmas Eve, twenty hundred hours. Ordered her to halt. Then held the
        door for her. Upbringing.
        """,
      particulars: Particulars { place: "the hall steps" },
    },
  })

  hairpin = trial.add(Testimony {
    statement: Statement {
      witness: :constable,
      count: raffle,
      words: "The accused picked the lock of her crate with a hairpin.",
    },
    answer: """
      I did not witness it, and nobody has come forward. But no hairpin was found at the scene,
      which I take to mean that she still has it.
      """,
    basis: :guessed,
  })

  sudd = trial.add(Testimony {
    statement: Statement {
      witness: :laundress,
      count: raffle,
      words: "A hairpin, it was. And her with no hair.",
    },
    answer: "Constable Hobb told me, when he came round to count mine.",
    basis: :repeated(hairpin),
  })

  _ = trial.add(Testimony {
    statement: Statement {
      witness: :child,
      count: raffle,
      side: :defending,
      words: "She didn't run away. Somebody nice let her out.",
    },
    answer: """
      Nobody told me, and I was in bed. I just know. You're allowed to just know things at
      Christmas.
      """,
    basis: :guessed,
  })

  trial.add_waiting(Testimony {
    statement: Statement {
      witness: :carrier,
      count: chase,
      side: :defending,
      words: "She wasn't chasing anybody. We were all following the same star.",
    },
    answer: """
      Saw it myself. I've been quoted in this court all year, and it's nice to be asked.
      """,
    basis: :saw,
    when_pressed: FollowUp {
      answer: """
        Front half of the donkey, Christmas Eve, looking out through the mouth. It's black as your
        hat in the back half of the donkey, mind. They sewed the flap up after last year, when he
        sneezed through it at the Bishop.
        """,
      particulars: Particulars {
        place: "the front half of the donkey",
        obstacle: Obstacle { place: hindquarters, reason: "its only flap had been sewn up" },
      },
    },
  })

  trial.add_waiting(Testimony {
    statement: Statement {
      witness: :doctor,
      count: pudding,
      side: :defending,
      words: "The pudding left on four legs. The accused presents with two.",
    },
    answer: "I saw it go past my window. I counted the legs twice, as one is trained to.",
    basis: :saw,
    when_pressed: FollowUp {
      answer: """
        At the surgery window, on Christmas Eve, with one eye to the glass. One eye is enough for
        most diagnoses.
        """,
      particulars: Particulars { place: surgery },
    },
  })

  trial.add_waiting(Testimony {
    statement: Statement {
      witness: :thatcher,
      count: raffle,
      side: :defending,
      words: "That goose never left her crate. Sat there all evening, panting with the heat.",
    },
    answer: "I seen it plain. And I've got the day right, for I tied a knot. Two knots, there was.",
    basis: :saw,
    when_pressed: FollowUp {
      answer: """
        Up on the hall roof, looking down the skylight. I remember it particular, because I'd took
        my shirt off, and the children had just got the curate tied to the maypole.
        """,
      particulars: Particulars { place: "the hall roof", other_day: "on May Day" },
    },
  })

  trial.add_waiting(Testimony {
    statement: Statement {
      witness: :peddler,
      count: raffle,
      side: :defending,
      words: "She never broke out. That latch was lifted for her.",
    },
    answer: "Saw it with my own eyes, my lovely, and they're the only things on me not for sale.",
    basis: :saw,
    when_pressed: FollowUp {
      answer: """
        Beside the bran tub, on Christmas Eve, selling bows. A big soft hand it was, and it left
        flour on the latch. I name no names. Names are extra.
        """,
      particulars: Particulars { place: "the bran tub" },
    },
  })

  jem = trial.openings.size  // He is the first to be called.
  trial.defense = [
    :ask(baker),
    :ask(tuck),
    :ask(colonel),
    :press(baker),
    :call(:carrier),
    :ask(jem),
    :press(jem),
    :object(baker, :blind),
    :ask(pell),
    :ask(constable),
    :ask(brandy),
    :object(pell, :hearsay),
    :call(:doctor),
    :ask(sudd),
    :call(:peddler),
  ]
  trial
}
