// What a small mouth does to a word. These work on letters of any script, though only Latin ones
// are known to be vowels.

// Each slip is written as the sound, a `>` and what it comes out as.
pub table Impediment | slips: Str {
  toddler            | "sl>w sp>b st>d sk>g sh>s th>f r>w l>w ck>t k>t g>d s>t p>b b>m"
  cold               | "ng>g m>b n>d t>d p>b k>g"
  gap_tooth          | "sh>th s>th z>th t>th f>th d>th"
}

fn is_vowel(letter: Char) -> Bool { letter is 'a' | 'e' | 'i' | 'o' | 'u' | 'y' }

// The word up to the end of its first run of vowels, or its first letter if it has no vowel.
pub fn first_sound(word: Str) -> Text {
  var sound = "", has_vowel = false
  for letter in word.chars {
    if has_vowel and not is_vowel(letter) { break }
    has_vowel = is_vowel(letter)
    sound.push_char(letter)
  }

  if has_vowel { sound } else { first_letter(word) }
}

fn first_letter(word: Str) -> Text {
  for letter in word.chars { return "{letter}" }
  ""
}

// Enough of a word to jog someone's memory.
pub fn beginning(word: Str) -> Text {
  sound = first_sound(word)
  if sound == word { first_letter(word) } else { sound }
}

// A word with none of the difficult sounds gets stammered instead.
pub fn mispronounce(word: Str, impediment: Impediment) -> Text {
  for slip in impediment.slips.words() {
    (sound, some(outcome)) = slip.cut('>') else panic("every slip has a `>`")
    is_already_there = outcome.starts_with(sound) and word.contains(outcome)
    if word.contains(sound) and not is_already_there {
      doubled = if outcome.size == 1 { sound.repeat(2) } else { "{sound}" }
      return word.replace(sound.repeat(2), doubled).replace(sound, outcome)
    }
  }

  first_sound(word) + word
}

const longest_mouthful = 11

// Runs two words together, wearing the first one down if the pair would be a mouthful.
pub fn glue(head: Str, tail: Str) -> Text {
  is_mouthful = head.char_count() + tail.char_count() > longest_mouthful
  if is_mouthful { first_sound(head) + tail } else { head + tail }
}

// Whether the two differ by just one letter added, dropped, changed or swapped with the next.
pub fn is_near_miss(a: Str, b: Str) -> Bool {
  // A letter takes at most four bytes, so a very long word needn't be read to rule it out.
  if (a.size - b.size).abs() > 4 { return false }

  left = a.char_list()
  right = b.char_list()
  shorter = min(left.size, right.size)
  var start = 0, end = 0
  while start < shorter and left[start] == right[start] { start += 1 }
  while start + end < shorter and left[left.size - 1 - end] == right[right.size - 1 - end] {
    end += 1
  }

  match (left.size - start - end, right.size - start - end) {
    (1, 0) | (0, 1) | (1, 1) => true
    (2, 2) => left[start] == right[start + 1] and left[start + 1] == right[start]
    else => false
  }
}
