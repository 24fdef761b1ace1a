// These tests run the real main on a simulated machine.
import server/scenarios {
  becomes_true, main_host, read_file, read_file_bytes, run_command, start_command, write_file,
}

fn with_tool(scene: fn()) { scenarios.run(main, autostart: false, scene) }

test "each line is answered before the next is read" with scenarios {
  with_tool(() => {
    process = start_command("", has_terminal: true)
    expect becomes_true(1s, () => process.terminal_output().ends_with("> "))
    process.type_text("blib\n")
    expect becomes_true(1s, () => process.terminal_output().contains("\"blib\" means the soap"))
    process.type_text("quit\n")
    expect process.wait_for_exit(1s) == 0
  })
}

test "the end of the input is the same as quitting" with scenarios {
  with_tool(() => {
    ended = run_command("--seed 1", input: "blib")
    expect ended.exit_code == 0 and ended.stdout.ends_with("the sign goes on blinking.\n")
    expect ended == run_command("--seed 1", input: "blib\r\nquit\nglug\n")
  })
}

test "bytes that aren't text are passed over" with scenarios {
  with_tool(() => {
    expect run_command("", input: [0xff, 'z', 'o', 0x1b]).stdout.contains("\"zo\" means the soap")
  })
}

test "a wrong option is refused" with scenarios {
  with_tool(() => { expect run_command("--seed soap").exit_code == 2 })
}

test "a whole game is printed once, in order, with nothing left out" with scenarios {
  seed = each(0..3)
  lines = ["splash", "blib", "zing", "bwib", "ask blib", "I forget", "words"] + List.filled(100, "")
  var game = Game(seed), expected = page.render(game.stage.transcript, widest_page)
  for line in lines {
    if game.is_over() { break }
    shown = game.stage.transcript.size
    game.respond(game.understand(line))
    expected.append(page.render(game.stage.transcript[shown..], widest_page))
  }

  expect game.is_over()
  with_tool(() => {
    printed = run_command("--seed {seed}", input: lines.join("\n")).stdout
    expect printed == expected.join("\n") + "\n"
  })
}

const carrying_on = "\n(Carrying on where you left off.)\n"
const goodbye = "\nAcross the road, the sign goes on blinking.\n"
const saved = "\n(Your game is saved.)\n"
const note = """

  (That was the last bath. Quit here and come back when you've had time to
   forget, or give an empty line to let forty years go by.)

  """

fn output_of(arguments: Str, input: Str) -> Text {
  result = run_command(arguments, input: input)
  expect result.exit_code == 0 and result.stderr == ""
  result.stdout
}

// What a game that isn't saved prints for `lines`, once `earlier` have been typed.
fn answers(earlier: Str, lines: Str) -> Text {
  before = output_of("--seed 2", earlier).trim_suffix(goodbye)
  output_of("--seed 2", earlier + lines).trim_prefix(before).trim_suffix(goodbye)
}

fn heading(title: Str) -> Text { "\n\n~ ~ ~  {title}  ~ ~ ~\n" }

// What comes before the heading, and the rest.
fn cut_at(printed: Str, title: Str) -> (Text, Text) {
  (before, some(after)) = printed.cut_text(heading(title)) else panic("there's no such heading")
  (before, heading(title) + after)
}

fn expect_refusal(arguments: Str, exit_code: Int, message: Str) {
  result = run_command(arguments, input: "blib\n")
  expect result.exit_code == exit_code and result.stdout == "" and result.stderr.contains(message)
}

test "one game is played over five sittings" with scenarios {
  with_tool(() => {
    first = "blib\nzing\nblib\nglug\nask blib\ntease\n"
    expect output_of("--save bath.save --seed 2", first) == output_of("--seed 2", first) + saved

    second = "blib\nwoof\n" + "\n".repeat(38)
    quiz = answers("blib\nzing\nblib\n", "glug\n").replace("mood is calm", "mood is cheeky")
    (baths, call) = cut_at(answers(first, second), "Forty years later")
    expect output_of("--save bath.save", second + "words\nquit\n")
      == carrying_on + heading("Three years old") + quiz + baths + note + note + goodbye + saved

    third = "\n".repeat(10) + "a fish\n"
    expect output_of("--save bath.save --seed 2", third)
      == carrying_on + call + answers(first + second, third) + goodbye + saved

    // Her hint isn't shown again, but it still stops a near try from earning the word.
    question = answers(first + second + "\n".repeat(9), "\n")
    ending = answers(first + second + third, "woo\n")
    expect ending.contains("You found these together:\n\n    woof")
    expect output_of("--save bath.save", "woo\n")
      == carrying_on + heading("Forty years later") + question + ending + goodbye + saved

    finished = read_file_bytes("bath.save")
    expect_refusal("--save bath.save --seed 3", 2, "seed")
    expect read_file_bytes("bath.save") == finished

    (_, kept) = cut_at(ending, "What was kept")
    asked = answers(first + second + third + "woo\n", "ask pleep\n")
    expect output_of("--save bath.save", "ask pleep\n\n")
      == carrying_on + kept + asked + goodbye + saved
    expect output_of("--save bath.save", "") == carrying_on + kept + goodbye + saved
  })
}

test "an empty line at the note goes on to the call in the same sitting" with scenarios {
  with_tool(() => {
    lines = "blib\nzing\nblib\nglug\nblib\nwoof\n" + "\n".repeat(38)
    (baths, call) = cut_at(output_of("--seed 2", lines + "glug\n"), "Forty years later")
    expect output_of("--seed 2 --save other.save", lines + "\nglug\n")
      == baths + note + call + saved
  })
}

test "a seed that was left to chance is saved too" with scenarios {
  with_tool(() => {
    _ = output_of("--save bath.save", "\n\n")
    refusal = run_command("--save bath.save --seed -1").stderr
    seed = refusal.cut_text("seed is ").1?.cut(',').0 else panic("it says which seed")
    _ = output_of("--save again.save --seed {seed}", "\n\n")
    expect read_file_bytes("again.save") == read_file_bytes("bath.save")
  })
}

test "a file that isn't a saved game is refused, and left as it was" with scenarios {
  with_tool(() => {
    contents = each("soap\nmilk\n", "")
    write_file("shopping.txt", contents)
    expect_refusal("--save shopping.txt --seed 3", 1, "isn't a saved game")
    expect read_file("shopping.txt") == contents
  })
}

test "a file that can't be read or made is named" with scenarios {
  with_tool(() => {
    expect_refusal("--save nowhere/bath.save", 1, "nowhere/bath.save")

    _ = output_of("--save bath.save", "blib\n")
    main_host().edit_disk(disk => { disk.denied = ["bath.save"] })
    expect_refusal("--save bath.save", 1, "bath.save")
  })
}

test "without --save, nothing is written" with scenarios {
  with_tool(() => {
    expect not output_of("", "\n".repeat(100)).contains("last bath")
    expect main_host().edit_disk(disk => disk.files.is_empty())
  })
}
