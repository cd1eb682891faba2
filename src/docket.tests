// What has to be true of every trial's script.
import ./hearing { Hearing }
import ./record { Ground }
import ./verdict

test "doing nothing loses every count" {
  hearing = Hearing(trials[each(0..trials.size)])
  for count in 0..hearing.trial.counts.size {
    expect verdict.weigh(hearing.record, count).is_proved()
  }
}

test "the scripted defense wins with time to spare, and each of its objections is upheld" {
  var hearing = Hearing(trials[each(0..trials.size)])
  for move in copy hearing.trial.defense { expect hearing.play(move) is :answered | :upheld }
  expect hearing.clears_the_goose() and hearing.minutes_left > 0
}

test "an advocate who first asks every possible question can still win, and has to object" {
  var hearing = Hearing(trials[each(0..trials.size)])
  for at in 0..hearing.record.entries.size {
    expect hearing.play(:ask(at)) == :answered
    expect hearing.play(:press(at)) is :answered | :refused(:not_an_eyewitness)
  }

  expect not hearing.clears_the_goose()
  for move in hearing.trial.defense.filter(move => move is :object(_, _)) {
    expect hearing.play(move) == :upheld
  }

  expect hearing.clears_the_goose()
}

// Otherwise a ruling could rest on a witness who has been thrown out, or whom nobody can press.
test "whoever spoils another's view is a sound eyewitness" {
  testimony = trials[each(0..trials.size)].testimony
  sightings = testimony.filter_map(given => given.when_pressed?.particulars)
  for sighting in sightings {
    obstacle = sighting.obstacle else continue
    if obstacle.place == sighting.place { continue }
    expect sighting.other_day is none
    expect not sightings.any(other => other.obstacle?.place == sighting.place)
  }
}

test "after the first trial, striking whatever comes first runs out of time" {
  var hearing = Hearing(trials[each(1..trials.size)])
  for at in 0..hearing.record.entries.size {
    if hearing.minutes_left > 0 { _ = hearing.play(:ask(at)) }
    if hearing.minutes_left > 0 { _ = hearing.play(:press(at)) }
    for ground in Ground.all {
      var attempt = hearing
      if attempt.minutes_left > 0 and attempt.play(:object(at, ground)) == :upheld {
        hearing = attempt
      }
    }
  }

  expect not hearing.clears_the_goose()
}
