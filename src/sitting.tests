import random
import ./game { Game }
import ./page
import ./players { random_lines }

fn Sitting.type_line(edit self, line: Str) -> Text {
  @hear(line)
  page.render(@showing, 10_000).join("\n")
}

fn Sitting.come_back(self) -> Sitting {
  resume(playthrough.restore(@playthrough.record) else panic("it was refused"))
}

fn at_the_note() -> Sitting {
  var sitting = start(2)
  while not sitting.type_line("").contains("That was the last bath.") {
    expect not sitting.is_over()
  }

  sitting
}

test "the story stops after the last bath, just before the call's heading" {
  [.., :narration(last), :aside(_)] = at_the_note().showing else panic("the note comes last")
  expect last.ends_with("You both stay to hear it say the whole word.")
}

test "anything that counts as an empty line lets forty years go by, and doesn't answer her" {
  var sitting = at_the_note()
  shown = sitting.type_line(each("", "  ", "...", "wait", "Go on!", "next"))
  expect shown.starts_with("\n\n~ ~ ~  Forty years later") and shown.ends_with("Answer her.)")
  expect sitting.playthrough.record == at_the_note().playthrough.record
}

test "any other line only repeats the note" {
  var sitting = at_the_note()
  line = each("glug", "ask soap", "words", "help", "look", "splash", "I forget", "?", "quit it")
  expect sitting.type_line(line) == "\n({note})"
  expect sitting.playthrough.record == at_the_note().playthrough.record
  expect sitting.type_line("") == at_the_note().type_line("")
}

test "quitting at the note shows none of the call" {
  expect at_the_note().type_line(each("quit", "Exit."))
    == "\nAcross the road, the sign goes on blinking.\n\n(Your game is saved.)"
}

test "however I leave at the note, I come back at the call's heading" {
  var left = at_the_note(), stayed = at_the_note()
  for line in each(["glug", "glug"], ["glug", "quit"], ["glug", ""]) { left.hear(line) }
  stayed.hear("")

  var back = left.come_back()
  expect back.showing == [Line.aside("Carrying on where you left off.")] + stayed.showing
  expect back.type_line("glug") == stayed.type_line("glug")
}

test "however I split a game, I get the story that the same lines give in one" (seed: u32) {
  var whole = Game(seed), sitting = start(seed), rng = random.new(seed)
  expect sitting.showing == whole.stage.transcript
  for line in random_lines(seed) {
    if rng.below(12) == 0 {
      if rng.below(2) == 0 { sitting.hear("quit") }
      sitting = sitting.come_back()
    }

    seen = whole.stage.transcript.size
    whole.respond(whole.understand(line))
    sitting.hear(line)
    var shown = copy sitting.showing
    if shown.last() == :aside(note) {
      _ = shown.pop()
      sitting.hear("ask soap")
      sitting.hear("")
      shown.extend(sitting.showing)
    }

    if whole.is_over() { expect shown.pop() == :aside("Your game is saved.") }
    expect shown == whole.stage.transcript[seen..]
  }

  expect sitting.is_over()
}
