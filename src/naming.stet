// Making up a word for what Wren points at.
part of game

fn Game.begin_naming(edit self, naming: Naming) {
  @stage.set_scene(naming.scene)
  @waiting = :name(naming)
}

fn Game.hear_name(edit self, naming: Naming, name: [Text]) {
  proved require identical(@waiting, :name(naming))
  claim is_born_in_the_mood(self, old self) and leaves_the_mood_to_the_story(self, old self)
  claim takes_a_new_noise(self, old self, name)
  claim @correctable == first_new_step(self, old self)?.word

  // Even a name that she turns down ends the chance to correct the one before.
  @correctable = none
  next_word: WordId = @stage.lexicon.history.size
  match names.offer(@stage.lexicon, name) {
    :fresh(form) => {
      outcome = "You say \"{form}\". Wren says it back {@stage.mood.manner}."
      @stage.coin(:coined, form, naming.meaning, outcome)
    }
    :pair(head, tail) => {
      outcome = "You push two old words together, and Wren says them {@stage.mood.manner}."
      @glue(head, tail, naming.meaning, outcome)
    }
    :taken(word) => {
      @stage.narrate("Wren shakes her head. That one is {@first_meaning(word).quoted()} already.")
      return @prompt()
    }
    :english => {
      @stage.narrate(
        "Wren wrinkles her nose. Anybody could say that. She wants a noise of your own."
      )
      return @prompt()
    }
  }

  @move_on()
  @correctable = next_word
}

fn Game.let_wren_name(edit self, naming: Naming) {
  proved require @waiting is not :slip(_)

  noise = @rng.choice(naming.noises) else panic("every naming has a noise")
  form = @unused(noise)
  outcome = "Wren thinks hard, and says \"{form}\" {@stage.mood.manner}. You say it too."
  @stage.coin(:coined, form, naming.meaning, outcome)
}

fn Game.glue(edit self, head: Str, tail: Str, meaning: Meaning, outcome: Str) {
  proved require @waiting is not :slip(_)

  form = @unused(sounds.glue(head, tail))
  @stage.coin(:glued(head, tail), form, meaning, outcome)
}

// Draws a sound out until it's neither English nor a word that the twins already have.
fn Game.unused(self, sound: Str) -> Text {
  claim word_said(@stage.lexicon.history, result) is none

  // Typed lines are composed, so an accent that has moved to another letter has to be too.
  var form = unicode.nfc(sound)
  while @stage.lexicon.find(form) is not none or vocabulary.is_english(form) { form.push('o') }
  form
}
