// Reads lines for the game, and prints what it shows.
import cli
import io
import unix { Terminal }
import ./game { Game }
import ./page
import ./playthrough
import ./save_file { SaveFile }
import ./sitting { Sitting }
import ./stage { Line }

// Our Word for Towel. Invent a language with your twin, and see what's left of it in forty years.
data Options {
  save: cli.File?,  // keep the game in FILE, and carry on from it if it's there
  seed: Int?,       // the same number and the same lines give the same story
}

Options is cli.Cli { save as "--save FILE", seed as "--seed N" }

const widest_page = 78
const narrowest_page = 20

fn page_width() -> Int {
  :ok(columns, _) = Terminal.size(:output) else return widest_page
  if columns == 0 { widest_page } else { (columns - 1).clamp(narrowest_page, widest_page) }
}

fn show(lines: [Line]) {
  for row in page.render(lines, page_width()) { Console.print(row) }
}

type Keyboard { input: io.Reader, is_interactive: Bool }

fn Keyboard.new() -> Keyboard {
  is_interactive = Terminal.is_terminal(:input) and Terminal.is_terminal(:output)
  Keyboard { input: io.stdin(), is_interactive }
}

// The end of the input is the same as quitting.
fn Keyboard.next_line(edit self) -> Text {
  if @is_interactive { io.write_stdout("\n> ") }
  if @input.read_line() is some(bytes) { bytes.utf8_lossy() } else { "quit" }
}

fn seed_or_any(seed: Int?) -> Int { seed else Random.below(1 << 32) }

fn play(seed: Int) {
  claim never uses files except [files.read]

  var game = Game(seed), keyboard = Keyboard(), shown = 0
  loop {
    show(game.stage.transcript[shown..])
    shown = game.stage.transcript.size
    if game.is_over() { return }

    game.respond(game.understand(keyboard.next_line()))
  }
}

type Refusal = other_seed(saved: Int) | other_version

fn play_saved(path: Path, seed: Int?) {
  claim never uses Console except [show_saved, Keyboard.next_line]
  claim never uses files except [files.read, SaveFile.keep]

  var file = SaveFile.open(path), keyboard = Keyboard()
  var current = sit_down(file.record, seed)
  loop {
    file.keep(current.playthrough.record)
    show_saved(current, file)
    if current.is_over() { return }

    current.hear(keyboard.next_line())
  }
}

// No answer is shown until the file has had the line that it's for.
fn show_saved(current: Sitting, file: SaveFile) {
  proved require file.record == current.playthrough.record

  show(current.showing)
}

fn sit_down(saved: playthrough.Record?, seed: Int?) -> Sitting {
  record = saved else return sitting.start(seed_or_any(seed))
  if seed is not none and seed != record.seed { fail Refusal.other_seed(record.seed) }
  sitting.resume(playthrough.restore(record) else fail Refusal.other_version)
}

fn main() -> u8 {
  options = cli.read<Options>("towel") catch e { return cli.report(e) }
  file = options.save else {
    play(seed_or_any(options.seed)) catch e { return io.report(1, "towel: {e}") }
    return 0
  }

  play_saved(file.path(), options.seed) catch e {
    return match e {
      Refusal(:other_seed(seed)) =>
        io.report(2, "towel: {file}: its seed is {seed}, so give that as --seed, or none")
      Refusal(:other_version) => io.report(
        1,
        "towel: {file}: it isn't a saved game that this version can play as it was left",
      )
      save_file.Problem(problem) => io.report(1, "towel: {file}: {problem}")
      io.Error(reason) => io.report(1, "towel: {reason}")
    }
  }

  0
}
