#!/bin/sh
# Plays the built program, $PROGRAM. It runs in an empty folder.
set -eu

expect_text() {
  grep -qF -- "$1" out || { echo "expected '$1', but got: $(tail -n 40 out | cut -c 1-200)"; exit 1; }
}

# Prints one long line, which says the same thing 10,000 times.
often() { yes "$1" | head -n 10000 | tr '\n' ' '; echo; }

# Prints this many empty lines, each of which leaves a turn to Wren.
empty_lines() { yes '' | head -n "$1"; }

printf 'splash\nblib\nquit\n' | "$PROGRAM" > out
expect_text '"blib" means the soap. It was born giddy.'

# A player who only ever presses Enter still gets the whole story, on a page of 78 columns.
empty_lines 100 | "$PROGRAM" --seed 2 > out
expect_text "from the draining water to 'anyone leaving'"
expect_text 'What was our word for towel?'
expect_text 'What was kept'
if grep -n '[<>]\|.\{79\}' out; then echo 'a slot is unfilled, or a line is too long'; exit 1; fi

# There's no limit on the length of a word or a line.
{
  yes blub | head -n 25000 | tr -d '\n'
  empty_lines 6
  often 'blub glug'
  empty_lines 99
} | "$PROGRAM" --seed 2 > out
expect_text 'What was kept'

# Nor on one that refuses, or sounds unsure.
{
  printf 'blib\nzing\n'
  often 'not bwib, blib,'
  echo glug
  often "I'm not sure, is it blib?"
} | "$PROGRAM" --seed 2 > out
expect_text 'gets it on the third go'
expect_text 'The words work.'

# Nor on a long no to a stretch, long talk on the telephone, or a long try after her hint.
{
  printf 'blib\nzing\nblib\nglug\nblib\nwoof\n\n\n\n\n'
  often "of course not, it isn't blib,"
  empty_lines 34
  often "What's wrong, love?"
  often "Look, I'm sorry."
  empty_lines 8
  echo wiff
  often woo
} | "$PROGRAM" --seed 2 > out
expect_text 'some room left in it'
expect_text 'Wren: Yes. Please.'
expect_text 'it would be a Tuesday'
expect_text 'Wren knows you mean "woof"'
if grep -F 'You kept these for her' out; then echo 'her hint earned the word'; exit 1; fi

# Nor on a hyphenated name, repeating her, a question after speech, or an unsure answer in pieces.
{
  echo slib
  often a-zog | tr ' ' -
  often wib
  printf 'glug\n\nsnuggle up\n'
  empty_lines 38
  often 'glug? what does glug mean?'
  empty_lines 8
  often 'what about wib?'
  printf '\n\n'
  often "snuggle up? I'm not really sure."
} | "$PROGRAM" --seed 2 > out
expect_text '"azogazog'
expect_text 'Wren says "glug" slowly'
expect_text 'Wib. Do you know what that was'
grep -A 2 -F 'You kept these for her' out | grep -qF snuggleup

# Nor on the length of a correction, or on how many there are.
{
  echo bilb
  yes 'I meant blob
I meant blib' | head -n 1000
  printf 'I meant '
  often blub
  empty_lines 100
} | "$PROGRAM" --seed 2 > out
expect_text '"blob" has turned into "blib".'
expect_text 'bwubbwubbwub'
expect_text 'What was kept'

"$PROGRAM" --help > out
expect_text usage
