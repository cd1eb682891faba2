// What has to be true of every trial's script.
import ./hearing { Hearing }
import ./helpers { christmas, lady_day, michaelmas, midsummer }
import ./record { Ground }
import ./trial { Testimony, Trial }
import ./verdict { Finding }
import ./village { Villager }

test "doing nothing loses every count" {
  var hearing = Hearing(trials[each(0..trials.size)])
  if each(true, false) { _ = hearing.hear_the_beadle() }
  for count in 0..hearing.trial.counts.size {
    expect verdict.weigh(hearing.record, count).is_proved()
  }
}

test "the scripted defense wins with time to spare, and each of its objections is upheld" {
  var hearing = Hearing(trials[each(0..trials.size)])
  for move in copy hearing.trial.defense { expect hearing.play(move) is :entered | :upheld }
  _ = hearing.hear_the_beadle()
  expect hearing.clears_the_goose() and hearing.minutes_left > 0
}

test "before Christmas, an advocate who first asks everything can still win, and has to object" {
  var hearing = Hearing(trials[each(lady_day..christmas)])
  for at in 0..hearing.record.entries.size {
    expect hearing.play(:ask(at)) == :entered
    expect hearing.play(:press(at)) is :entered | :refused(:not_an_eyewitness)
  }

  expect not hearing.clears_the_goose()
  for move in hearing.trial.defense.filter(move => move is :object(_, _) | :call(_)) {
    expect hearing.play(move) == if move is :call(_) { :entered } else { :upheld }
  }

  _ = hearing.hear_the_beadle()
  expect hearing.clears_the_goose()
}

fn everyone(trial: Trial) -> List<Testimony> { trial.openings + trial.waiting }

// Otherwise a ruling could rest on a witness who has been thrown out, or whom nobody can press.
test "whoever spoils another's view is a sound eyewitness" {
  testimony = everyone(trials[each(0..trials.size)])
  sightings = testimony.filter_map(given => given.when_pressed?.particulars)
  for sighting in sightings {
    obstacle = sighting.obstacle else continue
    if obstacle.place == sighting.place {
      expect sightings.count(other => other.place == sighting.place) == 1
      continue
    }

    expect sighting.other_day is none
    expect not sightings.any(other => other.obstacle?.place == sighting.place)
  }
}

test "after the first trial, striking whatever comes first runs out of time" {
  var hearing = Hearing(trials[each(midsummer..trials.size)])
  for at in 0..hearing.record.entries.size {
    if hearing.minutes_left > 0 { _ = hearing.play(:ask(at)) }
    if hearing.minutes_left > 0 { _ = hearing.play(:press(at)) }
    for ground in Ground.all {
      var attempt = hearing
      if attempt.minutes_left > 0 and attempt.play(:object(at, ground)) == :upheld {
        hearing = attempt
      }
    }
  }

  expect not hearing.clears_the_goose()
}

// The rulings go by a script's facts, and the player goes by its prose, so the two have to agree.

// The word by which other witnesses refer to someone.
fn calling_name(person: Villager) -> Text {
  words = person.title.words().list()
  if person is :colonel | :child | :brother { words[0] } else { words[words.size - 1] }
}

test "an answer names the person whom it's traced to, and nobody else" {
  testimony = everyone(trials[each(0..trials.size)])
  given = testimony[each(0..testimony.size)]
  traced_to: List<Villager> = match given.basis {
    :repeated(earlier) | :reasoned(earlier) => [testimony[earlier].statement.witness]
    :rumor(teller) => [teller]
    :saw | :guessed => []
  }

  expect Villager.all.filter(person => given.answer.contains(calling_name(person))) == traced_to
  expect not traced_to.has(given.statement.witness)
}

// Otherwise the repeater wouldn't topple with the teller's statement.
test "a rumor's teller isn't in court" {
  trial = trials[each(0..trials.size)]
  for given in everyone(trial) {
    expect not trial.openings.any(other => given.basis == :rumor(other.statement.witness))
  }
}

// For the same reason, a teller who can be called must be one who can't be struck.
test "a waiting witness whom somebody repeats is a sound eyewitness" {
  trial = trials[each(0..trials.size)]
  testimony = everyone(trial)
  for teller in trial.waiting {
    if not testimony.any(given => given.basis == :rumor(teller.statement.witness)) { continue }
    sighting = teller.when_pressed?.particulars else panic("the teller isn't an eyewitness")
    expect sighting.other_day is none
    expect not testimony.any(
      other => other.when_pressed?.particulars.obstacle?.place == sighting.place
    )
  }
}

test "each waiting witness has one statement, and isn't in court already" {
  trial = trials[each(0..trials.size)]
  for given in trial.waiting {
    expect everyone(trial).count(other => other.statement.witness == given.statement.witness) == 1
  }
}

test "nobody waits at Lady Day or Michaelmas, and Wilf waits at Midsummer with no obstacle" {
  expect trials[lady_day].waiting == [] and trials[michaelmas].waiting == []
  expect trials[midsummer].waiting.map(given => given.statement.witness) == [:brother]
  expect trials[midsummer].waiting[0].when_pressed is some(more)
    and more.particulars.obstacle is none
}

// Of "the deckchair by the rectory wall", this is "rectory wall".
fn landmark(place: Str) -> Text { place.split_text("the ").last() else place }

test "a pressed witness mentions their own place, and any place whose view they spoil" {
  for given in everyone(trials[each(0..trials.size)]) {
    follow_up = given.when_pressed else continue
    said = follow_up.answer.replace("\n", " ").lower_ascii()
    expect said.contains(landmark(follow_up.particulars.place))
    if follow_up.particulars.obstacle is some(obstacle) {
      expect said.contains(landmark(obstacle.place))
    }
  }
}

// What a witness lets slip, and the day that it points to.
const seasonal_clues: List<(Text, Text)> = [
  ("carol singers", "at Christmas"),
  ("Daffodils", "at Easter"),
  ("maypole", "on May Day"),
]

test "a sighting is from another day exactly when the witness lets that day slip" {
  for given in everyone(trials[each(0..trials.size)]) {
    follow_up = given.when_pressed else continue
    said = follow_up.answer.replace("\n", " ")
    slip = seasonal_clues.first_where(((clue, _)) => said.contains(clue))
    expect follow_up.particulars.other_day == slip.map(((_, day)) => day)
  }
}

test "once everyone has been asked, each count has the sources that their answers give" {
  // Read from the witnesses' words, and not from what the script traces them to.
  answer_key: List<List<Finding>> = [
    [Finding { accusers: [:baker, :postmistress, :colonel, :carrier], defenders: [] }],
    [
      Finding { accusers: [:baker, :colonel, :constable, :thatcher], defenders: [] },
      Finding { accusers: [:peddler, :doctor, :laundress, :vicar], defenders: [:brother] },
    ],
    [
      Finding { accusers: [:carrier, :colonel], defenders: [] },
      Finding { accusers: [:baker, :doctor, :thatcher, :teacher], defenders: [] },
      Finding { accusers: [:constable, :innkeeper, :vicar, :laundress], defenders: [:child] },
    ],
    [
      Finding { accusers: [:baker, :colonel, :laundress, :postmistress], defenders: [] },
      Finding { accusers: [:brother, :teacher, :vicar, :innkeeper], defenders: [] },
      Finding { accusers: [:colonel, :constable], defenders: [:child] },
    ],
  ]

  which = each(0..trials.size)
  var hearing = Hearing(trials[which])
  for at in 0..hearing.record.entries.size { expect hearing.play(:ask(at)) == :entered }
  expect List.filled_by(trials[which].counts.size, count => verdict.weigh(hearing.record, count))
    == answer_key[which]
}

// Positions in the Christmas trial.
const baker = 0
const larch = 7
const pudding = 1

// Christmas with no clock, once these witnesses have been called and all but `spared` questioned.
fn christmas_with(called: [Villager], spared: Size? = none) -> Hearing {
  var hearing = Hearing(Trial { ..trials[christmas], minutes: 1000 })
  for witness in called { expect hearing.play(:call(witness)) == :entered }
  for at in 0..hearing.record.entries.size {
    expect hearing.play(:ask(at)) == :entered
    if at != spared { _ = hearing.play(:press(at)) }
  }

  hearing
}

const in_the_porch: List<Villager> = [:carrier, :doctor, :thatcher, :peddler]

test "at Christmas four people wait, and there isn't time to call them and ask everything" {
  trial = trials[christmas]
  expect trial.openings.size >= 12
  expect trial.waiting.map(given => given.statement.witness) == in_the_porch

  // The last move would be a question, which may be begun in the last minute but no later.
  expect 1000 - christmas_with(in_the_porch).minutes_left > trial.minutes
}

// Bringing out more never takes a ground away, so no other play can strike more accusers.
test "however long it took, Christmas can't be won without Dr Fenn, or once Miss Larch is pressed" {
  var hearing = christmas_with(
    each(List<Villager>(), in_the_porch.filter(person => person != :doctor), in_the_porch)
  )
  for at, given in copy hearing.testimony {
    if given.statement.side == :defending { continue }
    for ground in Ground.all { _ = hearing.play(:object(at, ground)) }
  }

  _ = hearing.hear_the_beadle()
  expect verdict.weigh(hearing.record, pudding)
    == Finding { accusers: [:teacher, :vicar], defenders: [] }
  expect hearing.trial.openings.all(
    given => given.statement.count != pudding or given.statement.side == :accusing
  )
}

test "only Jem Dray can blind the baker" {
  witness = each(in_the_porch)
  var hearing = christmas_with([witness])
  expect hearing.play(:object(baker, :blind))
    == if witness == :carrier { :upheld } else { :overruled }
}

test "Old Nat never survives the Beadle, and Dr Fenn does unless Miss Larch is pressed" {
  is_pressed = each(true, false)
  var hearing = christmas_with(in_the_porch, spared: if is_pressed { none } else { larch })
  _ = hearing.hear_the_beadle()

  // In the order that they were called, as read from their answers.
  answer_key: List<Ground?> = [none, if is_pressed { :blind } else { none }, :stale, none]
  called = hearing.record.entries[hearing.trial.openings.size..]
  expect called.map(entry => entry.strike?.ground) == answer_key
}

test "the warning about Miss Larch comes before she can be pressed" {
  trial = trials[christmas]
  expect trial.scene.contains("windows")
    and trial.openings[larch].statement.words.contains("windows")
  expect trial.openings[larch].answer.contains("The Beadle particularly hopes")
}
