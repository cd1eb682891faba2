// These tests play the real program on a simulated machine.
import server/scenarios { run_command }
import ./docket
import ./helpers { unwrapped }

// Everything that the program prints for these lines, which are separated by commas.
fn transcript(lines: Str) -> Text {
  result = run_command("", input: lines.replace(", ", "\n"))
  expect result.exit_code == 0 and result.stderr == ""
  expect result.stdout.ends_with("\n")
  for line in result.stdout.lines() { expect line.char_count() <= 76 }
  unwrapped(result.stdout)
}

fn with_game(scene: fn()) { scenarios.run(main, autostart: false, scene) }

test "the goose is cleared by questions and objections" with scenarios {
  with_game(() => {
    text = transcript(
      "ask 2, ask 3, ask 4, press 2, object 2 blind, a 5, o 5 g, a 6, I object to 6 as hearsay, rest"
    )
    expect text.contains("[19 minutes until tea]")
    expect text.contains("NOT GUILTY") and text.contains("She was overtaking.")
  })
}

test "resting at once convicts her, and nothing can be done after judgment" with scenarios {
  with_game(() => {
    text = transcript("rest, ask 2, rest")
    expect text.count("I find the goose GUILTY.") == 1
    expect text.count("Judgment has been given") == 2
    expect not text.contains("overtaking")
  })
}

test "the judgment comes by itself at teatime" with scenarios {
  with_game(() => {
    text = transcript(List.filled(9, "object 1 hearsay"[..]).join(", "))
    expect text.count("Overruled.") == 8
    expect text.contains(
      "The hearing is over. The Beadle: \"I have nothing to ask, ma'am, and nothing to object to.\" JUDGMENT"
    )
  })
}

test "mistakes and reading take no time" with scenarios {
  with_game(() => {
    text = transcript("honk, , ask 7, press 1, object 1, record, notes, hint, help")
    expect text.count("until tea]") == 9 and text.count("[40 minutes until tea]") == 9
  })
}

test "nothing is read after quit" with scenarios {
  with_game(() => expect transcript("quit, rest").ends_with("Marjorie follows you home."))
}

test "again starts the same trial afresh" with scenarios {
  with_game(() => {
    text = transcript("next, ask 10, object 10 guesswork, rest, again")
    (_, some(retrial)) = text.cut_text("[The court has risen]") else panic("no judgment")
    expect retrial.contains("MIDSUMMER") and retrial.contains("[35 minutes until tea]")
    expect not retrial.contains("STRUCK")
  })
}

test "next stops at the last trial" with scenarios {
  with_game(() => {
    text = transcript(List.filled(docket.trials.size, "next"[..]).join(", "))
    expect text.count("That is all the charges there are.") == 1
  })
}

test "one witness's washing strikes another's view, and one count can fail alone" with scenarios {
  with_game(() => {
    text = transcript("next, a 2, p 2, o 2 b, a 8, p 8, o 2 b, a 3, a 4, a 5, p 5, o 5 s, rest")
    expect text.contains("Overruled. I have heard nothing against the view from the deckchair")
    expect text.contains("a row of tablecloths hung in front of it. Strike it out.")
    expect text.contains("Old Nat saw that at Christmas.")
    expect text.contains(
      "GUILTY on 1 of the 2 counts. She will pay the Cake Committee twelve eggs."
    )
  })
}

test "striking the hearsay under her alibi takes the alibi with it" with scenarios {
  with_game(() => {
    text = transcript("next, next, a 1, a 14, o 1 h")
    expect text.contains("Down goes statement 14, which Posy Tuck built on statement 1.")
    expect text.contains("Count 3: 4 sources against her, 0 for her.")
  })
}

test "an obstacle in nobody's way blinds nobody" with scenarios {
  with_game(() => {
    text = transcript("next, next, a 12, p 12, a 13, p 13, o 12 b")
    expect text.contains(
      "Overruled. I have heard nothing against the view from the pulpit that day."
    )
  })
}
