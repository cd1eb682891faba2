import cli
import io
import ./page { Page }
import ./session

// Defend a goose in a village court. Type one command on each line.
data Options {}

Options is cli.Cli

fn show(out: Page) {
  for line in out.lines { Console.print(line) }
}

fn play() {
  var opening = Page(), input = io.stdin()
  var game = session.start(edit opening)
  show(opening)

  while game.phase != :left {
    line = input.read_line() else return
    var reply = Page()
    game.respond(edit reply, line.utf8_lossy())
    show(reply)
  }
}

fn main() -> u8 {
  _ = cli.read<Options>("goose") catch e { return cli.report(e) }
  play() catch e { return io.report(1, "goose: {e}") }
  0
}
