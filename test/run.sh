#!/bin/sh
# Plays the built program, $PROGRAM. It runs in an empty folder.
set -eu

expect_text() {
  grep -qF -- "$1" out || { echo "expected '$1', but got: $(tail -n 40 out | cut -c 1-200)"; exit 1; }
}

printf 'splash\nblib\nquit\n' | "$PROGRAM" > out
expect_text '"blib" means the soap. It was born giddy.'

"$PROGRAM" --help > out
expect_text usage
