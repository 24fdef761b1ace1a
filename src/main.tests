// These tests run the real main on a simulated machine.
import codec
import server/scenarios {
  HostProcess, becomes_true, check_all_or_nothing, main_host, power_loss, read_file,
  read_file_bytes, run_command, set_disk_fault, start_command, write_file,
}

fn with_tool(scene: fn()) { scenarios.run(main, autostart: false, scene) }

test "each line is answered before the next is read" with scenarios {
  with_tool(() => {
    process = start_command("", has_terminal: true)
    expect becomes_true(1s, () => process.terminal_output().ends_with("> "))
    process.type_text("blib\n")
    expect becomes_true(1s, () => process.terminal_output().contains("\"blib\" means the soap"))
    process.type_text("quit\n")
    expect process.wait_for_exit(1s) == 0
  })
}

test "the end of the input is the same as quitting" with scenarios {
  with_tool(() => {
    ended = run_command("--seed 1", input: "blib")
    expect ended.exit_code == 0 and ended.stdout.ends_with("the sign goes on blinking.\n")
    expect ended == run_command("--seed 1", input: "blib\r\nquit\nglug\n")
  })
}

test "the example in README.md runs as shown" with scenarios {
  with_tool(() => {
    expect output_of("--seed 2", "splash\nblib\nquit\n").ends_with("""
      She points at it and looks at you. It obviously needs a name.

      (The mood is calm. Make up a word for the soap.)

      You bring both hands down flat. Wren comes up spluttering and delighted.

      (The mood is giddy. Make up a word for the soap.)

      You say "blib". Wren says it back with a giggle coming up through it.

        * "blib" means the soap. It was born giddy.

      The whole bath turns pink. Then it doesn't. Then it does. Through the rainy
      window, the sign over the chip shop has started blinking, and Wren's mouth
      falls open.

        Wren: Look! What is it? It's all over the blib!

      (The mood is giddy. Make up a word for the pink sign.)

      Across the road, the sign goes on blinking.

      """)
  })
}

test "bytes that aren't text are passed over" with scenarios {
  with_tool(() => {
    expect run_command("", input: [0xff, 'z', 'o', 0x1b]).stdout.contains("\"zo\" means the soap")
  })
}

test "a wrong option is refused" with scenarios {
  with_tool(() => { expect run_command("--seed soap").exit_code == 2 })
}

test "a whole game is printed once, in order, with nothing left out" with scenarios {
  seed = each(0..3)
  lines = ["splash", "blib", "zing", "bwib", "ask blib", "I forget", "words"] + List.filled(100, "")
  var game = Game(seed), expected = page.render(game.stage.transcript, widest_page)
  for line in lines {
    if game.is_over() { break }
    shown = game.stage.transcript.size
    game.respond(game.understand(line))
    expected.append(page.render(game.stage.transcript[shown..], widest_page))
  }

  expect game.is_over()
  with_tool(() => {
    printed = run_command("--seed {seed}", input: lines.join("\n")).stdout
    expect printed == expected.join("\n") + "\n"
  })
}

const carrying_on = "\n(Carrying on where you left off.)\n"
const goodbye = "\nAcross the road, the sign goes on blinking.\n"
const saved = "\n(Your game is saved.)\n"
const note = """

  (That was the last bath. Quit here and come back when you've had time to
   forget, or give an empty line to let forty years go by.)

  """

fn output_of(arguments: Str, input: Str) -> Text {
  result = run_command(arguments, input: input)
  expect result.exit_code == 0 and result.stderr == ""
  result.stdout
}

// What a game that isn't saved prints for `lines`, once `earlier` have been typed.
fn answers(earlier: Str, lines: Str) -> Text {
  before = output_of("--seed 2", earlier).trim_suffix(goodbye)
  output_of("--seed 2", earlier + lines).trim_prefix(before).trim_suffix(goodbye)
}

fn heading(title: Str) -> Text { "\n\n~ ~ ~  {title}  ~ ~ ~\n" }

// What comes before the heading, and the rest.
fn cut_at(printed: Str, title: Str) -> (Text, Text) {
  (before, some(after)) = printed.cut_text(heading(title)) else panic("there's no such heading")
  (before, heading(title) + after)
}

fn expect_refusal(arguments: Str, exit_code: Int, message: Str) {
  result = run_command(arguments, input: "blib\n")
  expect result.exit_code == exit_code and result.stdout == "" and result.stderr.contains(message)
}

test "one game is played over five sittings" with scenarios {
  with_tool(() => {
    first = "blib\nzing\nblib\nglug\nask blib\ntease\n"
    expect output_of("--save bath.save --seed 2", first) == output_of("--seed 2", first) + saved

    second = "blib\nwoof\n" + "\n".repeat(38)
    quiz = answers("blib\nzing\nblib\n", "glug\n").replace("mood is calm", "mood is cheeky")
    (baths, call) = cut_at(answers(first, second), "Forty years later")
    expect output_of("--save bath.save", second + "words\nquit\n")
      == carrying_on + heading("Three years old") + quiz + baths + note + note + goodbye + saved

    third = "\n".repeat(10) + "a fish\n"
    expect output_of("--save bath.save --seed 2", third)
      == carrying_on + call + answers(first + second, third) + goodbye + saved

    // Her hint isn't shown again, but it still stops a near try from earning the word.
    question = answers(first + second + "\n".repeat(9), "\n")
    ending = answers(first + second + third, "woo\n")
    expect ending.contains("You found these together:\n\n    woof")
    expect output_of("--save bath.save", "woo\n")
      == carrying_on + heading("Forty years later") + question + ending + goodbye + saved

    finished = read_file_bytes("bath.save")
    expect_refusal("--save bath.save --seed 3", 2, "seed")
    expect read_file_bytes("bath.save") == finished

    (_, kept) = cut_at(ending, "What was kept")
    asked = answers(first + second + third + "woo\n", "ask pleep\n")
    expect output_of("--save bath.save", "ask pleep\n\n")
      == carrying_on + kept + asked + goodbye + saved
    expect output_of("--save bath.save", "") == carrying_on + kept + goodbye + saved
  })
}

test "an empty line at the note goes on to the call in the same sitting" with scenarios {
  with_tool(() => {
    lines = "blib\nzing\nblib\nglug\nblib\nwoof\n" + "\n".repeat(38)
    (baths, call) = cut_at(output_of("--seed 2", lines + "glug\n"), "Forty years later")
    expect output_of("--seed 2 --save other.save", lines + "\nglug\n")
      == baths + note + call + saved
  })
}

test "a seed that was left to chance is saved too" with scenarios {
  with_tool(() => {
    _ = output_of("--save bath.save", "\n\n")
    refusal = run_command("--save bath.save --seed -1").stderr
    seed = refusal.cut_text("seed is ").1?.cut(',').0 else panic("it says which seed")
    _ = output_of("--save again.save --seed {seed}", "\n\n")
    expect read_file_bytes("again.save") == read_file_bytes("bath.save")
  })
}

test "a file that isn't a saved game is refused, and left as it was" with scenarios {
  with_tool(() => {
    contents = each("soap\nmilk\n", "")
    write_file("shopping.txt", contents)
    expect_refusal("--save shopping.txt --seed 3", 1, "isn't a saved game")
    expect read_file("shopping.txt") == contents
  })
}

test "a file that can't be read or made is named" with scenarios {
  with_tool(() => {
    expect_refusal("--save nowhere/bath.save", 1, "nowhere/bath.save")

    _ = output_of("--save bath.save", "blib\n")
    main_host().edit_disk(disk => { disk.denied = ["bath.save"] })
    expect_refusal("--save bath.save", 1, "bath.save")
  })
}

test "without --save, nothing is written" with scenarios {
  with_tool(() => {
    expect not output_of("", "\n".repeat(100)).contains("last bath")
    expect main_host().edit_disk(disk => disk.files.is_empty())
  })
}

// Starts a sitting, and waits for its first prompt.
fn sit(arguments: Str) -> HostProcess {
  process = start_command(arguments)
  expect becomes_true(1s, () => process.stdout().contains("The mood is"))
  process
}

fn name_the_soap(process: HostProcess, word: Str) {
  process.type_text("{word}\n")
  expect becomes_true(1s, () => process.stdout().contains("\"{word}\" means the soap"))
}

fn recap() -> Text { output_of("--save bath.save", "") }

test "a new game is saved before my first line" with scenarios {
  with_tool(() => {
    sit("--save bath.save").signal(:kill)
    expect recap().starts_with(carrying_on + heading("Three years old"))
  })
}

test "a line whose answer I saw outlasts a kill, a closed terminal or a power cut" with scenarios {
  with_tool(() => {
    process = sit("--save bath.save")
    name_the_soap(process, "blib")
    match each(0..3) {
      0 => process.signal(:kill)
      1 => process.signal(:hup)
      else => power_loss()
    }

    expect recap().contains("\"blib\" means the soap")
  })
}

test "whenever a save is cut short, the file has the game before the line or after it"
    with scenarios {
  with_tool(() => {
    _ = output_of("--save bath.save --seed 2", "blib\n")
    check_all_or_nothing("--save bath.save", input: "zing\n", reads: ["--save bath.save"])
  })
}

test "a line that can't be saved isn't answered, and the last good save stays" with scenarios {
  with_tool(() => {
    process = sit("--save bath.save")
    name_the_soap(process, "blib")
    (printed, good) = (process.stdout(), read_file_bytes("bath.save"))
    set_disk_fault(each(:full, :error))
    process.type_text("zing\n")
    expect process.wait_for_exit(1s) == 1 and process.stdout() == printed
    expect process.stderr().contains("bath.save: saving failed")

    set_disk_fault(:ok)
    expect read_file_bytes("bath.save") == good
  })
}

test "of two sittings that answer at once, one plays on and the other is told" with scenarios {
  with_tool(() => {
    sittings = [(sit("--save bath.save"), "blib"), (sit("--save bath.save"), "zing")]
    exit_codes = simulate(only: [], () => {
      for (process, word) in sittings { process.type_text("{word}\n{word}o\nquit\n") }
      sittings.map(((process, _)) => process.wait_for_exit(1h) else panic("it hung"))
    })

    expect exit_codes.sorted() == [0, 1]
    shown = output_of("--save bath.save", "words\n")
    for at, (process, word) in sittings {
      has_won = exit_codes[at] == 0
      expect process.stdout().contains(word) == has_won
      expect shown.contains(" {word} (calm): the soap\n    {word}o (calm)") == has_won
      expect process.stderr().contains("another sitting") != has_won
    }
  })
}

test "of two new games that start at once, only the one that's saved is shown" with scenarios {
  with_tool(() => {
    printed = simulate(only: [], () => {
      sittings =
        [1, 2].map(seed => start_command("--save bath.save --seed {seed}", piped_input: ""))
      for process in sittings { expect process.wait_for_exit(1h) is not none }
      sittings.map(process => process.stdout())
    })

    expect printed.count(story => story.is_empty()) == 1
    _ = output_of("--save bath.save --seed {if printed[0].is_empty() { 2 } else { 1 }}", "")
  })
}

test "a game that this version would play differently is refused" with scenarios {
  with_tool(() => {
    _ = output_of("--save bath.save", "blib\n")
    main_host().run_function(() => {
      var file = SaveFile.open("bath.save")
      record = file.record else panic("it was saved")
      file.keep(playthrough.Record { ..record, lines: ["blub"] })
    })

    before = read_file_bytes("bath.save")
    expect_refusal("--save bath.save", 1, "isn't a saved game that this version can play")
    expect read_file_bytes("bath.save") == before
  })
}

fn write_old_save(hex: Str) {
  rest = codec.from_hex(hex) else panic("it's hex")
  write_file("bath.save", concat(["Our Word for Towel, saved game\n", rest]))
}

// If this fails, your change has the program refuse games that players have saved. That's allowed
// where it hears their lines differently, but shouldn't happen by accident.
test "a game that the first version with --save wrote still opens" with scenarios {
  with_tool(() => {
    write_old_save(
      "83d8c7e9ecf7fe6344626c6962447a696e67457465617365021f8bee4b20e96b727c3b150321158f38df"
    )
    expect recap().contains("\"blib\" has turned into \"bwib\".")
  })
}

// Its lines are blib, zing, blib, glug, "I meant blib" as an answer, woof, two empty ones, quack
// and one more empty one.
test "a game from before corrections opens, if none of its lines is one" with scenarios {
  with_tool(() => {
    write_old_save(
      "83d8c7e9ecf7fe6a44626c6962447a696e6744626c696244676c75674c49206d65616e7420626c6962"
        + "44776f6f66404045717561636b40021ff70a5f465a53e45299054f57ca4dc683"
    )
    expect recap().contains("Say \"blib\" to let it mean 'no'")
  })
}

// Its lines are bilb and "no I meant blib", at which Wren wrinkled her nose.
test "and is refused if one is, since it would open as a different game" with scenarios {
  with_tool(() => {
    write_old_save(
      "83d8c7e9ecf7fe624462696c624f6e6f2049206d65616e7420626c6962"
        + "021f227105d7b669b4145b2bb517b31c66a8"
    )
    expect_refusal("--save bath.save", 1, "isn't a saved game that this version can play")
  })
}

// Its lines are blib, zing, "bwib, zing", "rub-a-dub" and "blib? not sure".
test "an earlier game opens if its practice, its hyphens and its doubts count as they did"
    with scenarios {
  with_tool(() => {
    write_old_save(
      "83d8c7e9ecf7fe6544626c6962447a696e674a627769622c207a696e67497275622d612d647562"
        + "4e626c69623f206e6f742073757265021f01385d53efb2ce8698841d6af2dccc5f"
    )
    expect recap().contains("Make up a word for the towel.")
  })
}

// This game comes to every kind of prompt, change and mood, and has a word for every meaning. So it
// also fails if you rename something that's in the fingerprint (see `fingerprint_after`).
test "a whole game that an earlier version saved still opens, at its ending" with scenarios {
  with_tool(() => {
    write_old_save(
      "83d8c7e9ecf7fe784b4673706c6173684462696c624c49206d65616e7420626c6962457465617365447a69"
        + "6e67446277696247636f6d666f727444676c75674578797a7a794578797a7a79446277696244776f6f6646"
        + "6d6972726f72404673706964657240437461704047666c616e6e656c404766696e67657273497a696e6720"
        + "676c75674861736b20626c6962404040404040404040404040404040404040404040404040404040404040"
        + "404040404040404044676c75674044736f61704040404040404044776f6f66404040021f1f13c51085f6ea"
        + "50ec0e9ac1f7a15209"
    )
    (_, kept) = cut_at(recap(), "What was kept")
    expect kept.contains("You both still had:\n\n    bwib (giddy): the soap; no")
    expect kept.contains("You kept these for her:\n\n    woof (tender): the towel")
  })
}

test "a correction is saved, and so is the chance to make another" with scenarios {
  with_tool(() => {
    (first, second) = ("bilb\nI meant blob\n", "I meant blib\nzing\n")
    expect output_of("--save typo.save --seed 2", first) == output_of("--seed 2", first) + saved

    corrected = answers(first, second)
    expect corrected.contains("\"blob\" has turned into \"blib\".")
    expect output_of("--save typo.save", second)
      == carrying_on
        + heading("Three years old")
        + answers("", "bilb\n")
        + corrected
        + goodbye
        + saved
  })
}
