// One sitting at a saved game. It decides what's shown for each line, and uses no ports.
import ./intent
import ./playthrough { Playthrough }
import ./stage { Line }
import ./story/call

pub type Sitting {
  pub readonly playthrough: Playthrough,
  pub readonly showing: List<Line>,  // the answer to the last line, or else how the sitting begins

  // The game plays straight on into the call, so it's only the sitting that stops at the note. This
  // is the start of the call, while it's held back. A later sitting begins by showing it.
  held_back: List<Line>? = none,
}

const note = "That was the last bath. Quit here and come back when you've had time to forget, or give an empty line to let forty years go by."

pub fn start(seed: Int) -> Sitting {
  playthrough = Playthrough(seed)
  Sitting { showing: playthrough.game.stage.transcript, playthrough }
}

pub fn resume(take playthrough: Playthrough) -> Sitting {
  claim identical(result.playthrough, playthrough)

  Sitting { showing: playthrough.recap(), playthrough }
}

pub fn Sitting.is_over(self) -> Bool { @playthrough.game.is_over() }

pub fn Sitting.hear(edit self, line: Str) {
  // Wren never hears a line at the note, and the call is only shown for an empty one.
  claim if old @held_back is some(call_opening) {
    @playthrough.record == old @playthrough.record and match intent.command_of(line) {
      some(:quit) => @is_over()
      some(:wait) => identical(self, Sitting { ..old self, showing: call_opening, held_back: none })
      else => identical(self, Sitting { ..old self, showing: [:aside(note)] })
    }
  }

  // Anywhere else, each line but a goodbye is recorded.
  claim if old @held_back is none and not @is_over() {
    @playthrough.record.lines == old @playthrough.record.lines + [line]
  }

  if @held_back is some(call_opening) {
    match intent.command_of(line) {
      some(:quit) => @pass_on(line)
      some(:wait) => {
        @showing = call_opening
        @held_back = none
      }
      else => @showing = [:aside(note)]
    }
  } else {
    @pass_on(line)
  }
}

fn Sitting.pass_on(edit self, line: Str) {
  shown = @playthrough.game.stage.transcript.size
  @playthrough.hear(line)
  @showing = copy @playthrough.game.stage.transcript[shown..]
  if @is_over() {
    @showing.push(:aside("Your game is saved."))
  } else if @showing.find(:heading(call.title)) is some(at) {
    @held_back = @showing.split_off(at)
    @showing.push(:aside(note))
  }
}
