// These tests run the real main on a simulated machine.
import server/scenarios { becomes_true, run_command, start_command }

fn with_tool(scene: fn()) { scenarios.run(main, autostart: false, scene) }

test "each line is answered before the next is read" with scenarios {
  with_tool(() => {
    process = start_command("", has_terminal: true)
    expect becomes_true(1s, () => process.terminal_output().ends_with("> "))
    process.type_text("blib\n")
    expect becomes_true(1s, () => process.terminal_output().contains("\"blib\" means the soap"))
    process.type_text("quit\n")
    expect process.wait_for_exit(1s) == 0
  })
}

test "the end of the input is the same as quitting" with scenarios {
  with_tool(() => {
    ended = run_command("--seed 1", input: "blib")
    expect ended.exit_code == 0 and ended.stdout.ends_with("the sign goes on blinking.\n")
    expect ended == run_command("--seed 1", input: "blib\r\nquit\nglug\n")
  })
}

test "bytes that aren't text are passed over" with scenarios {
  with_tool(() => {
    expect run_command("", input: [0xff, 'z', 'o', 0x1b]).stdout.contains("\"zo\" means the soap")
  })
}

test "a wrong option is refused" with scenarios {
  with_tool(() => { expect run_command("--seed soap").exit_code == 2 })
}

test "a whole game is printed once, in order, with nothing left out" with scenarios {
  seed = each(0..3)
  lines = ["splash", "blib", "zing", "bwib", "ask blib", "I forget", "words"] + List.filled(100, "")
  var game = Game(seed), expected = page.render(game.stage.transcript, widest_page)
  for line in lines {
    if game.is_over() { break }
    shown = game.stage.transcript.size
    game.respond(game.understand(line))
    expected.append(page.render(game.stage.transcript[shown..], widest_page))
  }

  expect game.is_over()
  with_tool(() => {
    printed = run_command("--seed {seed}", input: lines.join("\n")).stdout
    expect printed == expected.join("\n") + "\n"
  })
}
