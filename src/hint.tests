import ./beadle { beadle_says }
import ./docket
import ./helpers { christmas, hearing_after, lady_day, michaelmas, midsummer }
import ./inputs { Input }
import ./invented { Sketch, Visitor }
import ./record { Ground, Statement }
import ./session { Session, enter, open_at, say }
import ./trial { Trial }
import ./undo { expect_no_undo }

// A plain model of whether Marjorie's plan wins. It and its helpers call nothing in hint.stet.
fn plan_wins(hearing: Hearing) -> Bool {
  usual = hearing.trial.defense
  scripted = statements_as_scripted(hearing.trial)
  wins_in_this_order(hearing, usual, scripted)
    or usual.any(
      last => wins_in_this_order(hearing, usual.filter(move => move != last) + [last], scripted)
    )
}

// The statements that the plan's numbers stand for, which are those that its own calls would enter.
fn statements_as_scripted(trial: Trial) -> List<Statement> {
  var hearing = Hearing(Trial { ..trial, minutes: 1000 })
  for move in trial.defense { _ = hearing.play(move) }
  hearing.record.entries.map(entry => entry.statement)
}

// Goes once through these moves of the script, until resting would clear her or tea comes.
fn wins_in_this_order(take hearing: Hearing, plan: [Move], scripted: [Statement]) -> Bool {
  for planned in plan {
    if hearing.minutes_left == 0 or is_cleared_by_resting(hearing) { break }

    _ = hearing.play(match planned {
      :ask(number) => :ask(find_entered(hearing, scripted[number]) else continue)
      :press(number) => :press(find_entered(hearing, scripted[number]) else continue)
      :object(number, ground) =>
        :object(find_entered(hearing, scripted[number]) else continue, ground)
      :call(_) => planned
    })
  }

  is_cleared_by_resting(hearing)
}

// A called witness's statement may have another number than in the script, or none yet.
fn find_entered(hearing: Hearing, statement: Statement) -> Size? {
  hearing.record.entries.find_where(entry => entry.statement == statement)
}

fn is_cleared_by_resting(take hearing: Hearing) -> Bool {
  _ = hearing.hear_the_beadle()
  hearing.clears_the_goose()
}

fn hint_without_undo(hearing: Hearing) -> Text { describe(hearing, consult(hearing, :spent)) }

// The line that Marjorie's hint asks for. She doesn't name a ground, so this tries each on a copy.
fn hinted_line(game: Session) -> Text {
  var scratch = copy game
  advice = say(edit scratch, "hint")
  expect not advice.contains("start over")
  if advice.contains("You can rest") { return "rest" }
  if advice.cut_text("to call ").1 is some(name) { return "call {name.cut('.').0}" }

  tail = advice.cut_text("statement ").1 else panic("the hint names no statement")
  number = tail.split_in(ascii_set(" .,")).first() else panic("the hint has no number")
  if advice.contains("stares") { return "ask {number}" }
  if advice.contains("lowers her neck") { return "press {number}" }
  for ground in Ground.all {
    scratch = copy game
    line = "object {number} {ground.name}"
    ruling = say(edit scratch, line).cut_text("The hearing is over.").0
    if ruling.contains("Upheld.") { return line }
  }

  panic("no ground applies")
}

// Does as the hints say, expecting each to be a move with no warning. Returns the last reply.
fn follow_the_hints(edit game: Session) -> Text {
  var reply = ""
  while game.phase == :sitting {
    expect not say(edit game, "hint").contains("undo")
    reply = say(edit game, hinted_line(game))
  }

  reply
}

// Expects the hint to say to type undo, and to suggest nothing else.
fn expect_hint_to_undo(edit game: Session) {
  advice = say(edit game, "hint").cut('[').0
  expect advice.contains("type undo") and not advice.bytes.any(byte => byte.is_digit())
  for word in ["statement", "call", "rest", "again", "start over"] {
    expect not advice.contains(word)
  }
}

// Expects the hint that a plain model gives. Unless that says to start over, obeying it has to win.
fn expect_sound_hints(so_far: Session) {
  var game = copy so_far, undone = copy so_far
  can_undo = say(edit undone, "undo").contains("is taken back.")
  if not plan_wins(so_far.hearing) {
    if not (can_undo and plan_wins(undone.hearing)) {
      advice = say(edit game, "hint")
      expect advice.contains("start over") and not advice.contains("undo")
      return
    }

    expect_hint_to_undo(edit game)
    _ = say(edit game, "undo")
  }

  expect follow_the_hints(edit game).contains("NOT GUILTY")
}

// Before each input, some hints may be followed.
type Detours = List<(Streak, Input)> where it.size <= 6
type Streak = Int where 0 <= it <= 8

test "following the goose wins every trial" {
  var hearing = Hearing(docket.trials[each(0..docket.trials.size)])
  while next_move(hearing, hearing.trial.defense) is some(move) {
    expect hearing.play(move) is :entered | :upheld
  }

  expect hint_without_undo(hearing).contains("You can rest your case.")
}

test "she skips what has been done, and doesn't name the ground" {
  expect hint_without_undo(hearing_after(lady_day, [])).contains("where statement 2 came from")
  expect hint_without_undo(hearing_after(lady_day, [:ask(3), :ask(2), :ask(1)]))
    .contains("more to be had")

  hint = hint_without_undo(hearing_after(lady_day, [:ask(3), :ask(2), :ask(1), :press(1)]))
  expect hint.contains("be rid of statement 2") and not hint.contains("blind")
}

test "she says so when her alibi has been thrown away" {
  var hearing = Hearing(Trial { ..docket.trials[michaelmas], minutes: 60 })
  moves: List<Move> = [:ask(0), :ask(13), :object(0, :hearsay)]
  for move in moves + hearing.trial.defense { _ = hearing.play(move) }
  expect hint_without_undo(hearing).contains("start over")
}

test "she says so at once, and not only after the court would have risen" {
  hearing = hearing_after(michaelmas, [:ask(0), :ask(13), :object(0, :hearsay)])
  expect hint_without_undo(hearing).contains("start over")
}

test "she doesn't count on a statement that the Beadle will have struck" {
  defense = docket.trials[midsummer].defense
  hearing = hearing_after(midsummer, defense[..defense.size - 1])
  expect hearing.clears_the_goose()
  expect hint_without_undo(hearing)
    == "Marjorie goes and honks under the door. She would like you to call Wilf."
}

test "she goes by the number that a called witness really has" {
  visitors = [0, 1].map(witness => Visitor {
    sketch: Sketch { witness, count: 0, side: :defending, knowledge: :guessed, treatment: :ignore },
    is_called: false,
  })

  var trial = invented.script([], visitors)
  trial.defense = [:call(:baker), :ask(0), :object(0, :guesswork)]
  var hearing = Hearing(trial)
  expect hearing.play(:call(:postmistress)) == :entered
  expect next_move(hearing, trial.defense) == :call(:baker)
    and hearing.play(:call(:baker)) == :entered
  expect next_move(hearing, trial.defense) == :ask(1) and hearing.play(:ask(1)) == :entered
  expect next_move(hearing, trial.defense) == :object(1, :guesswork)
}

test "she and the model follow a plan whose first call isn't the one that it questions" {
  var trial = docket.trials[christmas]
  first_called = trial.openings.size
  trial.defense.retain(move => move != :call(:doctor))
  trial.defense.insert(0, :call(:doctor))
  for edit move in trial.defense {
    if move == :ask(first_called) { move = :ask(first_called + 1) }
    if move == :press(first_called) { move = :press(first_called + 1) }
  }

  var hearing = Hearing(trial)
  if each(true, false) { _ = hearing.play(:call(:carrier)) }
  expect plan_wins(hearing) and not hint_without_undo(hearing).contains("start over")
}

// Each detour may call somebody. Then it asks about a statement, and may press it and try a ground.
test "whatever was done before, she warns exactly when doing as she says would lose" (
  which: u8,
  detours: List<(u8?, u8, Bool, Ground?)>,
) {
  var hearing = Hearing(docket.trials[Int(which) % docket.trials.size])
  for (visitor, number, presses, objection) in detours {
    waiting = hearing.still_waiting()
    if hearing.minutes_left > 0 and visitor is some(choice) and not waiting.is_empty() {
      _ = hearing.play(:call(waiting[Int(choice) % waiting.size].witness))
    }

    at = Int(number) % hearing.record.entries.size
    if hearing.minutes_left > 0 { _ = hearing.play(:ask(at)) }
    if hearing.minutes_left > 0 and presses { _ = hearing.play(:press(at)) }
    if hearing.minutes_left > 0 and objection is some(ground) {
      _ = hearing.play(:object(at, ground))
    }
  }

  will_win = plan_wins(hearing)
  var hints = List<Text>()
  while hearing.minutes_left > 0 {
    hint = hint_without_undo(hearing)
    hints.push(hint)
    var rested = copy hearing
    _ = rested.hear_the_beadle()
    expect hint.contains("You can rest") == rested.clears_the_goose()
    if rested.clears_the_goose() { break }

    :play(move) | :start_over(some(move)) = consult(hearing, :spent) else break
    expect hearing.play(move) is :entered | :upheld
  }

  _ = hearing.hear_the_beadle()
  expect hearing.clears_the_goose() == will_win
  for hint in hints {
    expect hint.contains("start over") == not hearing.clears_the_goose()
  }
}

test "however short the time, she warns exactly when no order of her plan wins" {
  trial = docket.trials[each(0..docket.trials.size)]
  hearing = Hearing(Trial { ..trial, minutes: each(1..=trial.minutes) })
  expect hint_without_undo(hearing).contains("start over") == not plan_wins(hearing)
}

test "while the usual order wins, she keeps to it" {
  var hearing = Hearing(docket.trials[each(0..docket.trials.size)])
  for move in copy hearing.trial.defense {
    expect hint_without_undo(hearing) == gesture(hearing, move)
    _ = hearing.play(move)
  }
}

// In a whole game.

test "the hints win Christmas, and the same moves lose with one question too many" {
  var game = open_at(christmas), lines = List<Text>(), won = ""
  while game.phase == :sitting {
    line = hinted_line(game)
    won = say(edit game, line)
    lines.push(line)
  }

  expect lines.pop() == "rest" and lines.has("call Fenn")
  expect won.contains("NOT GUILTY") and won.contains("get down from the table")
  expect not won.contains("could not see")

  at = each(0..=lines.size)
  remedy = if at == lines.size { "type undo" } else { "start over" }
  lines.insert(at, "ask 8, press 8")
  _ = say(edit game, "again, {lines.join(",")}")
  expect game.phase == :sitting and say(edit game, "hint").contains(remedy)

  lost = say(edit game, "rest")
  expect beadle_says(lost)
    .has("Objection! Statement 16 is the word of a witness who could not see.")
  expect lost.contains("Dr Fenn was looking from the surgery window, and Miss Larch has told us")
  expect lost.contains(
    "On the Beadle's objection, I have struck out statements 14 (guesswork) and 16 (blind)."
  )
  expect lost.contains("GUILTY on 1 of the 3 counts. She will return the sixpence")
}

test "after two wasted objections, she wins by keeping one of hers for last" {
  (position, lines) = each((christmas, "o 4 h, o 4 h"), (midsummer, "o 1 h, o 1 h"))
  var game = open_at(position)
  expect say(edit game, lines).contains("[25 minutes")
  expect follow_the_hints(edit game).contains("NOT GUILTY")
}

test "if either objection could be kept for last, she keeps back the later one" {
  var game = open_at(christmas)
  _ = say(edit game, "o 4 h, o 4 h, a 1, a 2, a 3, p 1, call jem, a 15, p 15")
  expect game.hearing.minutes_left == 16
  expect say(edit game, "hint").starts_with(
    "Marjorie hisses at Mr Bannock. You have heard enough to be rid of statement 1, if you can name the ground. ["
  )

  expect say(edit game, "o 1 b, a 6, a 7, a 10").contains("[8 minutes")
  expect say(edit game, "hint").contains("She would like you to call Fenn. [")
}

test "she says to undo a slip that has spoiled her plan, and then wins" {
  (lines, minutes) = each(("a 8, p 8", 33), ("o 4 h, o 4 h, a 4", 24))
  var game = open_at(christmas)
  expect say(edit game, lines).contains("[{minutes} minutes")
  expect_hint_to_undo(edit game)
  expect say(edit game, "undo").contains("[{minutes + 1} minutes")
  expect follow_the_hints(edit game).contains("NOT GUILTY")
}

test "she says to start over if the slip is too far back, or undo would be refused" {
  (position, lines) = each(
    (christmas, "a 8, p 8, a 1"),
    (christmas, "a 4, undo, a 8, p 8"),
    (michaelmas, "a 1, a 2, o 1 h"),
  )
  var game = open_at(position)
  advice = say(edit game, "{lines}, hint")
  expect advice.contains("start over") and not advice.contains("undo")
  if position == michaelmas {
    expect_no_undo(edit game, "what has left the record never comes back")
  }
}

test "with no move of a spoiled plan left, she puts her head under her wing" {
  var game = open_at(christmas)
  _ = say(edit game, "a 8, p 8, a 1, a 2, a 3, p 1, call jem, a 15, p 15, o 1 b, a 6, a 7, a 10")
  expect say(edit game, "o 6 h, call fenn, a 13, call annie").contains("[4 minutes")

  advice = say(edit game, "hint")
  expect advice.starts_with("Marjorie puts her head under her wing.")
  expect advice.contains("start over") and not advice.contains("undo")
}

test "she doesn't spend the undo on a slip that her plan can afford" {
  var game = open_at(lady_day)
  advice = say(edit game, "o 1 h, hint")
  expect advice.contains("statement 2") and not advice.contains("undo")
}

test "after any slip, she says to undo exactly when only that saves her plan" {
  var game = open_at(each(0..docket.trials.size))

  // The slip is made at once, or when time is short, or when the undo is spent.
  _ = say(edit game, each("", "o 1 s, o 1 s", "a 1, undo"))
  number = each(1..=game.hearing.record.entries.size)
  _ = say(
    edit game,
    each("a {number}", "a {number}, p {number}", "o {number} h", "a {number}, o {number} h"),
  )
  expect_sound_hints(game)
}

test "whatever is typed, a hint that doesn't say to start over leads to her acquittal" (
  first: u8,
  detours: Detours,
) {
  var game = open_at(Int(first) % docket.trials.size)
  for (streak, input) in detours {
    for _ in 0..streak {
      if game.phase == :sitting and plan_wins(game.hearing) {
        _ = say(edit game, hinted_line(game))
      }
    }

    for line in input.lines() { _ = enter(edit game, line) }
    if game.phase == :sitting { expect_sound_hints(game) }
  }
}
