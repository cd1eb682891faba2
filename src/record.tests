// A record of `size` statements, about which nothing has been asked.
fn unquestioned(size: Size) -> Record {
  Record(List.filled(size, Statement { witness: :baker, count: 0, words: "She ran." }))
}

fn Record.upheld_grounds(self, at: Size) -> List<Ground> {
  Ground.all.filter(ground => {
    var attempt = copy self
    attempt.object(at, ground, :advocate)
  })
}

test "no ground applies until the witness has been asked" {
  expect unquestioned(1).upheld_grounds(0) == []
}

test "each way of knowing is open to its own ground, and no other" {
  var record = unquestioned(5)
  record.note_basis(0, :saw)
  record.note_basis(1, :repeated(0))
  record.note_basis(2, :rumor(:carrier))
  record.note_basis(3, :guessed)
  record.note_basis(4, :reasoned(0))

  expect record.upheld_grounds(0) == []
  expect record.upheld_grounds(1) == [:hearsay]
  expect record.upheld_grounds(2) == [:hearsay]
  expect record.upheld_grounds(3) == [:guesswork]
  expect record.upheld_grounds(4) == []
}

test "a sighting is stale once the witness admits to another day" {
  var record = unquestioned(1)
  record.note_basis(0, :saw)
  record.note_particulars(0, Particulars { place: "the pump", other_day: "in June" })
  expect record.upheld_grounds(0) == [:stale]
}

test "a witness is blind only when both their place and its obstacle have come out" {
  var record = unquestioned(2)
  for at in 0..2 { record.note_basis(at, :saw) }
  at_the_pump = Particulars { place: "the pump" }
  on_the_roof = Particulars {
    place: "the roof",
    obstacle: Obstacle { place: "the pump", reason: "fog" },
  }

  is_place_first = each(true, false)
  if is_place_first {
    record.note_particulars(0, at_the_pump)
  } else {
    record.note_particulars(1, on_the_roof)
  }

  expect record.upheld_grounds(0) == []

  if is_place_first {
    record.note_particulars(1, on_the_roof)
  } else {
    record.note_particulars(0, at_the_pump)
  }

  expect record.upheld_grounds(0) == [:blind]
  expect record.upheld_grounds(1) == []
}

test "fog at Christmas doesn't blind a witness to the day of the charge" {
  var record = unquestioned(2)
  for at in 0..2 { record.note_basis(at, :saw) }
  record.note_particulars(0, Particulars { place: "the pump" })
  record.note_particulars(1, Particulars {
    place: "the roof",
    other_day: "at Christmas",
    obstacle: Obstacle { place: "the pump", reason: "fog" },
  })

  expect record.upheld_grounds(0) == []
}

test "an obstacle blinds a sighting from its own day, and no other" {
  days: List<Text?> = [none, "at Christmas", "at Easter"]
  seen = each(0..days.size)
  blocked = each(0..days.size)
  var record = unquestioned(2)
  for at in 0..2 { record.note_basis(at, :saw) }
  record.note_particulars(0, Particulars { place: "the pump", other_day: days[seen] })
  record.note_particulars(1, Particulars {
    place: "the roof",
    other_day: days[blocked],
    obstacle: Obstacle { place: "the pump", reason: "fog" },
  })

  expect record.upheld_grounds(0).has(:blind) == (seen == blocked)
}

test "an overruled objection can be made again on the right ground" {
  objector = each(Counsel.all)
  var record = unquestioned(1)
  record.note_basis(0, :guessed)
  expect not record.object(0, :hearsay, objector)
  expect record.entries[0].strike is none
  expect record.object(0, :guesswork, objector)
  expect record.entries[0].strike == Strike { ground: :guesswork, objector }
}

fn Record.which_stand(self) -> List<Bool> { List.filled_by(@entries.size, at => @stands(at)) }

test "a strike topples the whole chain that's built on it, and nothing else" {
  var record = unquestioned(5)
  record.note_basis(0, :saw)
  record.note_basis(1, :repeated(0))
  record.note_basis(2, :reasoned(1))
  record.note_basis(3, :repeated(2))
  record.note_basis(4, :repeated(0))

  expect record.object(1, :hearsay, :advocate)
  expect record.which_stand() == [true, false, false, false, true]
}

test "a statement falls as soon as it's shown to be built on one that was struck earlier" {
  var record = unquestioned(3)
  record.note_basis(0, :guessed)
  record.note_basis(2, :repeated(1))
  expect record.object(0, :guesswork, :advocate)
  expect record.which_stand() == [false, true, true]

  record.note_basis(1, :reasoned(0))
  expect record.which_stand() == [false, false, false]
}
