// A game, along with what it takes to play it again: its seed, and each line that it has heard.
import bytes { Bytes }
import crc
import ./game { Game }
import ./intent
import ./stage { Line }

// The fingerprint sums up all that the lines showed, and how each of them left the game. A version
// that hears them differently comes to another one.
pub data Record { seed: Int, lines: List<Text>, fingerprint: u64 }

pub Record is Bytes { is_saved = true }

pub type Playthrough {
  pub readonly game: Game,
  pub readonly record: Record,
  passage: List<Line>,  // what led to the present prompt
}
  // Until its goodbye, the game is just what the record's lines give when they're typed in one go.
  claim @game.is_over()
    or (game_after(@record.seed, @record.lines) is some(whole) and identical(@game, whole))

spec fn game_after(seed: Int, lines: [Text]) -> Game? {
  last = lines.last() else return opened(seed)
  answered(try game_after(seed, lines[..lines.size - 1]), last)
}

// These two are only for that claim. They're optional so that it needn't rule out a panic.
fn opened(seed: Int) -> Game? { Game(seed) }

fn answered(game: Game, line: Str) -> Game? {
  var next = copy game
  next.respond(next.understand(line))
  next
}

pub fn Playthrough.new(seed: Int) -> Playthrough {
  game = Game(seed)
  fingerprint = fingerprint_after(0, game, 0)
  passage = passage_in(game.stage.transcript)
  Playthrough { game, record: Record { seed, lines: [], fingerprint }, passage }
}

// Plays the lines again. Returns none if they don't lead to the game that was recorded.
pub fn restore(record: Record) -> Playthrough? {
  claim if result is some(restored) { restored.record == record }

  var replayed = Playthrough(record.seed)
  for line in record.lines {
    replayed.hear(line)
    if replayed.game.is_over() { return none }
  }

  if replayed.record == record { replayed } else { none }
}

pub fn Playthrough.hear(edit self, line: Str) {
  require not @game.is_over()

  claim if intent.command_of(line) is some(:quit) { @game.is_over() }

  // Every line is recorded, apart from one that ends the game.
  claim @record.seed == old @record.seed
  claim if @game.is_over() {
    @record == old @record
  } else {
    @record.lines == old @record.lines + [line]
  }

  shown = @game.stage.transcript.size
  beats_left = @game.beats_left()
  @game.respond(@game.understand(line))

  // The line that says goodbye is left out, so that the game comes back as it was just before it.
  if @game.is_over() { return }

  @record.lines.push(line)
  @record.fingerprint = fingerprint_after(@record.fingerprint, @game, shown)
  if @game.beats_left() != beats_left { @passage = passage_in(@game.stage.transcript[shown..]) }
}

// What a player who comes back is shown, in place of the opening.
pub fn Playthrough.recap(self) -> List<Line> {
  heading = @game.stage.transcript.last_where(line => line is :heading(_))
    else panic("a game opens with its title")
  var looking = copy @game
  looking.respond(:look)
  prompt = looking.stage.transcript[@game.stage.transcript.size..]
  [Line.aside("Carrying on where you left off."), heading] + @passage + prompt
}

// What comes between an answer's last heading, if it has one, and the prompt that it ends with.
fn passage_in(answer: [Line]) -> List<Line> {
  start = if answer.find_last_where(line => line is :heading(_)) is some(at) { at + 1 } else { 0 }
  copy answer[start..answer.size - 1]
}

// Adds the transcript from `shown` on, and how the game stands now.
//
// WARNING: this sums up values as Stet prints them, with the names of their records, fields and
// cases. If you rename one of those, or add or reorder a field, players' saved games are refused.
// That goes for every type that a `Line` or a `Waiting` holds, and for `Help`. Each has a comment
// that points here, and the old saves in main.tests catch a change.
fn fingerprint_after(earlier: u64, game: Game, shown: Int) -> u64 {
  crc.crc64(earlier, "{game.stage.transcript[shown..]}{game.standing()}")
}
