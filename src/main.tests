// These tests play the real program on a simulated machine.
import server/scenarios { run_command }

// Everything that's printed for these lines, with its wrapping undone.
fn transcript(lines: [Str]) -> Text {
  result = run_command("", input: lines.join("\n"))
  expect result.exit_code == 0 and result.stderr == ""
  expect result.stdout.ends_with("\n")
  for line in result.stdout.lines() { expect line.char_count() <= 76 }
  result.stdout.words().list().join(" ")
}

fn with_game(scene: fn()) { scenarios.run(main, autostart: false, scene) }

test "the goose is cleared by questions and objections" with scenarios {
  with_game(() => {
    text = transcript([
      "ask 2",
      "ask 3",
      "ask 4",
      "press 2",
      "object 2 blind",
      "a 5",
      "o 5 g",
      "a 6",
      "I object to 6 as hearsay",
      "rest",
    ])
    expect text.contains("[19 minutes until tea]")
    expect text.contains("NOT GUILTY") and text.contains("She was overtaking.")
  })
}

test "resting at once convicts her, and nothing can be done after judgment" with scenarios {
  with_game(() => {
    text = transcript(["rest", "ask 2", "rest"])
    expect text.count("I find the goose GUILTY.") == 1
    expect text.count("Judgment has been given") == 2
    expect not text.contains("overtaking")
  })
}

test "the judgment comes by itself at teatime" with scenarios {
  with_game(() => {
    text = transcript(List.filled(9, "object 1 hearsay"[..]))
    expect text.count("Overruled.") == 8
    expect text.contains("The hearing is over. JUDGMENT")
  })
}

test "mistakes and reading take no time" with scenarios {
  with_game(() => {
    text = transcript(["honk", "", "ask 7", "press 1", "object 1", "record", "notes", "help"])
    expect text.count("until tea]") == 8 and text.count("[40 minutes until tea]") == 8
  })
}

test "nothing is read after quit" with scenarios {
  with_game(() => expect transcript(["quit", "rest"]).ends_with("Marjorie follows you home."))
}
