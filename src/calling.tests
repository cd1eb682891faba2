// Calling witnesses, in a whole game.
import ./docket
import ./helpers { christmas, lady_day, midsummer }
import ./session { open_at, say }
import ./village { Villager }

test "Wilf waits at Midsummer, and can be called once in each hearing" {
  var game = open_at(midsummer)
  expect say(edit game, "witnesses").contains(
    `Wilf Wilf Tuck, aged nine, on count 2: "It wasn't the goose. Geese don't wag." To bring`
  )
  expect say(edit game, "call nobody").starts_with("Call whom?")
  expect say(edit game, "ask 12")
    .starts_with("The statements are numbered from 1 to 11. [35 minutes")
  expect say(edit game, "record").contains("Count 2: 5 sources against her, 1 for her.")

  called = say(edit game, "call wilf")
  expect called.contains("statement 12") and called.contains("[32 minutes")
  expect called.contains("Count 2: 5 sources against her, 2 for her.")
  expect say(edit game, "call WILF").contains("already been called")
    and game.hearing.minutes_left == 32
  expect say(edit game, "witnesses").starts_with("Nobody is waiting outside.")

  asked = say(edit game, "ask 11")
  expect asked.contains("Count 2: 5 sources against her, 1 for her.")
  expect asked.contains("[31 minutes")

  expect say(edit game, "again, witnesses").contains("Wilf")
    and game.hearing.record.entries.size == 11
}

test "calling is offered only while somebody is waiting" {
  var game = open_at(midsummer)
  expect say(edit game, "notes").contains("object, witnesses, call, record")
  expect say(edit game, "call wilf").contains("object, record")

  game = open_at(lady_day)
  expect say(edit game, "notes").contains("object, record")
}

test "at Christmas, witnesses are called by their whole names" {
  var game = open_at(christmas)
  fenn = say(edit game, "call Dr Fenn")
  expect fenn.contains("15. Dr Fenn") and fenn.contains("[32 minutes")
  jem = say(edit game, "CALL JEM DRAY")
  expect jem.contains("16. Jem Dray") and jem.contains("[29 minutes")
  expect say(edit game, "call fenn").contains("already been called")

  refusal = say(edit game, "call Dray")
  expect refusal.contains("Nat and Annie") and refusal.contains("[29 minutes")
  expect not refusal.contains("Jem") and not refusal.contains("Fenn")
  expect say(edit game, "call Old Nat, call Ribbon Annie").contains("[23 minutes")
}

test "Tuck isn't enough to call Wilf, and the refusal says what is" {
  var game = open_at(midsummer)
  for line in ["call Tuck", "call Mr Tuck"] {
    refusal = say(edit game, line)
    expect refusal.contains("Wilf") and refusal.contains("[35 minutes")
    expect not refusal.contains("Nobody")
  }

  called = say(edit game, "call Wilf Tuck")
  expect called.contains("12. Wilf Tuck") and called.contains("[32 minutes")
  expect say(edit game, "call Tuck").contains("Nobody is waiting outside.")
}

test "a call of somebody who isn't waiting, or of nobody, says who is" {
  var game = open_at(christmas)
  fenn = say(edit game, "call Dr. Fenn?")
  expect fenn.contains("The clerk enters statement 15") and fenn.contains("[32 minutes")

  names = "Waiting outside: Jem, Nat and Annie. [32 minutes"
  expect say(edit game, "call Mrs Pell").starts_with("You cannot call anyone by that name. {names}")
  expect say(edit game, "call").starts_with("Call whom? {names}")
}

test "what I'm heard to say in calling a witness can be typed, with the same effect" {
  position = each(midsummer, christmas)
  waiting = docket.trials[position].waiting
  name = waiting[each(0..waiting.size)].statement.witness.short_name
  var game = open_at(position), other = open_at(position)
  reply = say(edit game, "call {name}")
  said = reply.split('"').get(1) else panic("nobody speaks")
  expect say(edit other, each(copy said, said.lower_ascii(), said.upper_ascii())) == reply
}

test "a call is heard for just the names of those who wait, and otherwise lists them" {
  var opened = open_at(each(0..docket.trials.size)), waiting = List<Villager>()
  for given in copy opened.hearing.trial.waiting {
    person = given.statement.witness
    if each(true, false) {
      waiting.push(person)
    } else {
      _ = say(edit opened, "call {person.short_name}")
    }
  }

  titles = Villager.all.map(person => copy person.title)
  words = titles.join(" ").words().map(word => copy word)
  for name in titles + words + ["", "nobody", "Jem Fenn", "Jem Nat Annie"] {
    var game = copy opened
    reply = say(edit game, "call {name}")
    if waiting.first_where(person => name == person.title or name == person.short_name)
        is some(person) {
      expect reply.contains("Call {person.title}!")
    } else {
      expect game == opened
      expect Set.of(Villager.all.filter(person => reply.contains(person.short_name)))
        == Set.of(waiting)
      expect reply.contains("Nobody is waiting") == waiting.is_empty()
    }
  }
}
