// A game, along with what it takes to play it again: its seed, and each line that it has heard.
import bytes { Bytes }
import crc
import ./game { Game }

// The fingerprint sums up all that the lines showed, and how each of them left the game. A version
// that hears them differently comes to another one.
pub data Record { seed: Int, lines: List<Text>, fingerprint: u64 }

pub type Playthrough { pub readonly game: Game, pub readonly record: Record }

pub fn Playthrough.new(seed: Int) -> Playthrough {
  game = Game(seed)
  fingerprint = fingerprint_after(0, game, 0)
  Playthrough { game, record: Record { seed, lines: [], fingerprint } }
}

// Plays the lines again. Returns none if they don't lead to the game that was recorded.
pub fn restore(record: Record) -> Playthrough? {
  var replayed = Playthrough(record.seed)
  for line in record.lines { replayed.hear(line) }
  if replayed.record == record { replayed } else { none }
}

pub fn Playthrough.hear(edit self, line: Str) {
  shown = @game.stage.transcript.size
  @game.respond(@game.understand(line))

  // The line that says goodbye is left out, so that the game comes back as it was just before it.
  if @game.is_over() { return }

  @record.lines.push(line)
  @record.fingerprint = fingerprint_after(@record.fingerprint, @game, shown)
}

// Adds the transcript from `shown` on, and how the game stands now.
fn fingerprint_after(earlier: u64, game: Game, shown: Int) -> u64 {
  answer = copy game.stage.transcript[shown..]
  crc.crc64(crc.crc64(earlier, bytes.encode(answer)), game.standing())
}
