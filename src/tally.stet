// Who still has each word after forty years.
import ./lexicon { WordId }

pub table Keeper | heading: Str {
  both           | "You both still had:"
  you            | "You kept these for her:"
  wren           | "She kept these for you:"
  together       | "You found these together:"
  the_bath       | "And these were in the bath all along, quite safe:"
}

// Wren keeps a word for life if the player said it to her this often when they were small.
const lasting_practice = 2

pub type Tally {
  practice: Map<WordId, Int> = Map(),
  pub readonly yours: Set<WordId> = Set(),
  pub readonly hers: Set<WordId> = Set(),
  pub readonly shown: Set<WordId> = Set(),
}
  claim every method { is_fair_after(self, old self) }

// Nobody loses a word that they had, and nobody gains one once it has been shown.
pub spec fn is_fair_after(now: Tally, before: Tally) -> Bool {
  every word: WordId {
    (now.yours.has(word) or not before.yours.has(word))
      and (now.hers.has(word) or not before.hers.has(word))
      and if before.shown.has(word) {
        now.shown.has(word)
          and now.yours.has(word) == before.yours.has(word)
          and now.hers.has(word) == before.hers.has(word)
      } else {
        true
      }
  }
}

pub fn Tally.new() -> Tally { Tally {} }

pub fn Tally.standing(self) -> Text {
  Tally { practice, yours, hers, shown } = self
  "{(practice, yours, hers, shown)}"
}

pub fn Tally.practise(edit self, word: WordId) { @practice.increment(word) }

pub fn Tally.has_lasted(self, word: WordId) -> Bool {
  (@practice.get(word) else 0) >= lasting_practice
}

pub fn Tally.you_remember(edit self, word: WordId) {
  if @shown.has(word) { return }
  @yours.add(word)
  if @has_lasted(word) { @hers.add(word) }
}

// Repeating a word that has just come up isn't remembering it.
pub fn Tally.wren_says(edit self, word: WordId) {
  if not @has_come_up(word) { @hers.add(word) }
}

pub fn Tally.show(edit self, word: WordId) {
  // Being shown a word takes no credit away from anyone.
  claim every other: WordId {
    if (old self).has_come_up(other) { @keeper(other) == (old self).keeper(other) }
  }

  @shown.add(word)
}

pub fn Tally.keeper(self, word: WordId) -> Keeper {
  claim (result is :both | :you) == @yours.has(word)
  claim (result is :both | :wren) == @hers.has(word)

  match (@yours.has(word), @hers.has(word)) {
    (true, true) => :both
    (true, false) => :you
    (false, true) => :wren
    (false, false) => if @shown.has(word) { :together } else { :the_bath }
  }
}

pub fn Tally.has_come_up(self, word: WordId) -> Bool { @keeper(word) != :the_bath }

test "a word that was used in childhood is kept by both" {
  var tally = Tally()
  for word in [0, 0, 1] { tally.practise(word) }
  tally.you_remember(0)
  tally.you_remember(1)
  tally.wren_says(1)
  expect tally.keeper(0) == :both and tally.keeper(1) == :you and tally.keeper(2) == :the_bath
}

test "a word that's said after a reminder was found together" {
  var tally = Tally()
  tally.show(0)
  tally.you_remember(0)
  tally.wren_says(0)
  expect tally.keeper(0) == :together
}
