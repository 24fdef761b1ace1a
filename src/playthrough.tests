import ./page
import ./players { random_lines }

fn played(lines: [Text], seed: Int = 2) -> Playthrough {
  var playthrough = Playthrough(seed)
  for line in lines { playthrough.hear(line) }
  playthrough
}

fn restored(playthrough: Playthrough) -> Playthrough {
  restore(playthrough.record) else panic("it was refused")
}

test "a restored game goes on as if it had never stopped" (seed: u32, stop: u8) {
  lines = random_lines(seed)
  at = stop % lines.size
  var resumed = restored(played(lines[..at], seed))
  for line in lines[at..] { resumed.hear(line) }
  expect resumed.game.stage.transcript == played(lines, seed).game.stage.transcript
}

test "a goodbye isn't recorded, whether I quit or the story ends" {
  expect played(["blib", each("quit", "Exit!")]).record == played(["blib"]).record

  lines = random_lines(2)
  expect played(lines).game.is_over()
  expect played(lines).record == played(lines[..lines.size - 1]).record
}

// As if another version had heard `lines` the way that this one hears `as_heard`.
fn misheard(lines: List<Text>, as_heard: [Text]) -> Record {
  Record { ..played(as_heard).record, lines }
}

test "a record is refused if its lines were once heard as another word, or another kind of line" {
  expect restore(misheard(["blib"], ["Blib!"])) is not none
  expect restore(misheard(["blib"], [each("blub", "splash", "")])) is none
  expect restore(misheard(["help", "blib"], ["words", "blib"])) is none
  expect restore(misheard(["blib", "quit"], ["blib"])) is none
}

test "it's refused even if all that differs is Wren's practice, which is never shown" {
  opening: List<Text> = ["blib", "zing", "blib", "glug"]
  (once, and_another) = (opening + ["blib"], opening + ["blib and glug"])
  expect played(once).game.stage.transcript == played(and_another).game.stage.transcript
  expect restore(misheard(once, and_another)) is none
}

test "and if its seed once gave other luck" {
  expect restore(Record { ..played(["blib"], 2).record, seed: 3 }) is none
}

fn recap_after(lines: [Text]) -> Text {
  page.render(restored(played(lines)).recap(), 78).join("\n")
}

test "I come back to the passage that led to the prompt, in the mood as it is now" {
  expect recap_after(["blib", "zing", "blib", "glug", "ask blib", "tease"]) == """

    (Carrying on where you left off.)


    ~ ~ ~  Three years old  ~ ~ ~

    You say "glug". Wren says it back slowly, like someone floating.

      * "glug" means the draining water. It was born calm.

    Wren pats the water all round her, more and more slowly. You are sitting on
    something slippery.

      Wren: It went down the glug! The jumpy thing! Call it, it knows its name.

    (The mood is cheeky. Say your word for the soap.)
    """
}

test "before my first word, I come back to the first bath without the opening" {
  (_, some(bath)) = page.render(Game(2).stage.transcript, 78).join("\n").cut_text("or quit.)\n")
    else panic("the opening ends with the help")
  expect recap_after(["help", "soap"]) == "\n(Carrying on where you left off.)\n{bath}"
}

const to_free_play: List<Text> = ["blib", "zing", "blib", "glug", "blib", "woof"]

test "chat in free play isn't shown again, but pointing and naming are" {
  expect recap_after(to_free_play + ["blib", "xyzzy", "words"]) == recap_after(to_free_play)

  pointed = recap_after(to_free_play + ["point spider"])
  expect pointed.ends_with("Make up a word for the spider.)") and not pointed.contains("woof")

  named = recap_after(to_free_play + ["point spider", "eek"])
  expect named.contains("~\n\nYou say \"eek\".") and named.contains("Chat in your own words")
}

test "nothing from before the chapter's heading is shown again" {
  recap = recap_after(to_free_play + ["woof"])
  expect recap.starts_with("\n(Carrying on where you left off.)\n\n\n~ ~ ~  Four years old  ~ ~ ~")
  expect recap.count("~ ~ ~") == 2 and not recap.contains("Up you go")
}

test "a finished game comes back at what was kept" {
  recap = recap_after(random_lines(2))
  expect recap.contains("off.)\n\n\n~ ~ ~  What was kept  ~ ~ ~") and recap.contains(": the towel")
  expect recap.contains("You can still `ask`") and not recap.contains("Neither of you hangs up")
}
