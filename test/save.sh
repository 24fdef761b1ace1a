#!/bin/sh
# Saves games with the built program, $PROGRAM, on a real disk. It runs in an empty folder.
set -eu

expect_text() {
  grep -qF -- "$1" out || { echo "expected '$1', but got: $(tail -n 40 out | cut -c 1-200)"; exit 1; }
}

expect_refusal() {
  status=0
  "$PROGRAM" --save "$1" < /dev/null > story 2> out || status=$?
  if [ "$status" != 1 ] || [ -s story ]; then echo "$1 wasn't refused"; exit 1; fi
  expect_text "$1"
}

# A kill loses no line whose answer was shown.
mkfifo keys
: > out
"$PROGRAM" --save bath.save < keys > out &
sitting=$!
exec 3> keys
echo blib >&3
for _ in $(seq 300); do
  if grep -qF '"blib" means the soap' out; then break; fi
  sleep 0.1
done
kill -KILL "$sitting"
wait "$sitting" 2> /dev/null || true
exec 3>&-
expect_text '"blib" means the soap'
"$PROGRAM" --save bath.save < /dev/null > out
expect_text '"blib" means the soap'

# What isn't a plain file is refused without waiting for it, or reading it to its end.
mkdir folder
for name in keys folder /dev/zero nowhere/bath.save; do expect_refusal "$name"; done

# There's no limit on the length of a saved word or line, or on how many lines there are.
{
  yes blub | head -n 25000 | tr -d '\n'
  yes '' | head -n 6
  yes 'blub glug' | head -n 10000 | tr '\n' ' '
  echo
  yes look | head -n 300
  yes '' | head -n 100
} | "$PROGRAM" --seed 2 --save long.save > out
expect_text 'That was the last bath.'
"$PROGRAM" --save long.save < /dev/null > out
expect_text 'What was kept'
expect_text 'bwubbwubbwub'  # An empty line let her way of saying it stick.

"$PROGRAM" --help > out
expect_text '--save FILE'
