import ./record { Statement }

// One accusation on the first count from each witness.
fn accusations(witnesses: [Villager]) -> Record {
  Record(witnesses.map(witness => Statement { witness, count: 0, words: "She ran." }))
}

test "a chain of repeaters becomes one source as it's uncovered" {
  var record = accusations([:postmistress, :innkeeper, :vicar])
  expect weigh(record, 0).accusers == [:postmistress, :innkeeper, :vicar]

  record.note_basis(2, :repeated(1))
  expect weigh(record, 0).accusers == [:postmistress, :innkeeper]
  expect weigh(record, 0).is_proved()

  record.note_basis(1, :repeated(0))
  expect weigh(record, 0).accusers == [:postmistress]
  expect not weigh(record, 0).is_proved()
}

test "a rumor is one source until the last of its tellers is struck" {
  var record = accusations([:postmistress, :innkeeper])
  for at in 0..2 { record.note_basis(at, :rumor(:carrier)) }
  expect weigh(record, 0).accusers == [:carrier]

  expect record.object(0, :hearsay, :advocate)
  expect weigh(record, 0).accusers == [:carrier]
  expect record.object(1, :hearsay, :advocate)
  expect weigh(record, 0).accusers == []
}

test "a witness who speaks twice is one source" {
  expect weigh(accusations([:baker, :baker]), 0).accusers == [:baker]
}

test "reasoning is a source of its own, until its footing is struck" {
  var record = accusations([:baker, :doctor])
  record.note_basis(0, :guessed)
  record.note_basis(1, :reasoned(0))
  expect weigh(record, 0).is_proved()

  expect record.object(0, :guesswork, :advocate)
  expect weigh(record, 0).accusers == []
}

test "a source for the goose cancels one against her, on its own count only" {
  record = Record([
    Statement { witness: :baker, count: 0, words: "She ran." },
    Statement { witness: :vicar, count: 0, words: "She ran." },
    Statement { witness: :baker, count: 1, words: "She bit." },
    Statement { witness: :vicar, count: 1, words: "She bit." },
    Statement { witness: :child, count: 1, side: :defending, words: "She didn't." },
  ])

  expect weigh(record, 0).is_proved()
  expect weigh(record, 1) == Finding { accusers: [:baker, :vicar], defenders: [:child] }
  expect not weigh(record, 1).is_proved()
}

test "an empty record proves nothing" { expect not weigh(accusations([]), 0).is_proved() }
