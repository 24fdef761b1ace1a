// Reads lines for the game, and prints what it shows.
import cli
import io
import unix { Terminal }
import ./game { Game }
import ./page

// Our Word for Towel. Invent a language with your twin, and see what's left of it in forty years.
data Options {
  seed: Int?,  // the same number and the same lines give the same story
}

Options is cli.Cli { seed as "--seed N" }

const widest_page = 78
const narrowest_page = 20

fn page_width() -> Int {
  :ok(columns, _) = Terminal.size(:output) else return widest_page
  if columns == 0 { widest_page } else { (columns - 1).clamp(narrowest_page, widest_page) }
}

fn play(seed: Int) {
  var game = Game(seed), input = io.stdin(), shown = 0
  is_interactive = Terminal.is_terminal(:input) and Terminal.is_terminal(:output)
  loop {
    for row in page.render(game.stage.transcript[shown..], page_width()) { Console.print(row) }
    shown = game.stage.transcript.size
    if game.is_over() { return }

    if is_interactive { io.write_stdout("\n> ") }
    line = input.read_line()
    game.respond(if line is some(bytes) { game.understand(bytes.utf8_lossy()) } else { :quit })
  }
}

fn main() -> u8 {
  options = cli.read<Options>("towel") catch e { return cli.report(e) }
  play(options.seed else Random.below(1 << 32)) catch e { return io.report(1, "towel: {e}") }
  0
}
