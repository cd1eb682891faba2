// The first trial has one count, and time enough to strike the statements one by one.
import ../record { Obstacle, Particulars, Statement }
import ../trial { Count, FollowUp, Testimony, Trial }

const chase = 0

pub fn script() -> Trial {
  var trial = Trial {
    title: "Lady Day: The Matter of the Green",
    scene: """
      The court sits in the schoolroom, Dame Honoria Quill presiding. The Beadle appears for the
      village. You appear for Marjorie, a goose, who has already eaten part of your brief.
      """,
    minutes: 40,
    counts: [
      Count {
        allegation: "she chased the baker across the green",
        penalty: "She will wear a bell until Midsummer.",
      },
    ],
    epilogue: """
      On the way home you watch Marjorie cross the green to the pond, at speed, by the straight
      line she has taken every morning of her life. She was not chasing the baker. She was
      overtaking.
      """,
  }

  _ = trial.add(Testimony {
    statement: Statement {
      witness: :baker,
      count: chase,
      words: "I ran, and that goose ran behind me.",
    },
    answer: """
      How do I know? I was at the front of it. I looked round twice, and she was closer the second
      time.
      """,
    basis: :saw,
    when_pressed: FollowUp {
      answer: """
        The middle of the green, on the morning in question, in broad daylight. I was carrying two
        dozen buns. I arrived with five.
        """,
      particulars: Particulars { place: "the middle of the green" },
    },
  })

  window = "the post office window"
  pell = trial.add(Testimony {
    statement: Statement {
      witness: :postmistress,
      count: chase,
      words: "She went after him like a feathered thunderbolt.",
    },
    answer: "I saw it for myself. Very little gets past me, sealed or otherwise.",
    basis: :saw,
    when_pressed: FollowUp {
      answer: """
        At the post office window, that very morning. The shutters were closed, naturally, it
        being before nine. Solid oak. But I have stood at that window for thirty years, and I know
        what is on the other side of it.
        """,
      particulars: Particulars {
        place: window,
        obstacle: Obstacle { place: window, reason: "the shutters were closed" },
      },
    },
  })

  tuck = trial.add(Testimony {
    statement: Statement {
      witness: :innkeeper,
      count: chase,
      words: "A feathered thunderbolt, she was. Those are my own words.",
    },
    answer: "Well, they're my own words now. Mrs Pell brought them round with the second post.",
    basis: :repeated(pell),
  })

  vicar = trial.add(Testimony {
    statement: Statement {
      witness: :vicar,
      count: chase,
      words: "It was not unlike a thunderbolt. One with, as it were, feathers.",
    },
    answer: """
      Mr Tuck described it to me at the inn, where I had called on a pastoral matter. Two pastoral
      matters, and a half.
      """,
    basis: :repeated(tuck),
  })

  colonel = trial.add(Testimony {
    statement: Statement {
      witness: :colonel,
      count: chase,
      words: "Of course she chased him. Bound to have.",
    },
    answer: """
      Didn't see it. Nobody told me. No need! One look at that neck. I knew a major with a neck
      like that.
      """,
    basis: :guessed,
  })

  larch = trial.add(Testimony {
    statement: Statement {
      witness: :teacher,
      count: chase,
      words: "She pursued him, it appears, for eighty yards.",
    },
    answer: """
      I was hearing the seven times table. Jem Dray, the carrier, told me afterward. He said "a
      good old way", and I corrected it to eighty yards.
      """,
    basis: :rumor(:carrier),
  })

  trial.defense = [
    :ask(pell),
    :ask(tuck),
    :ask(vicar),
    :press(pell),
    :object(pell, :blind),
    :ask(colonel),
    :object(colonel, :guesswork),
    :ask(larch),
    :object(larch, :hearsay),
  ]
  trial
}
