fn me_ow(gap: Gap) -> Speech { Speech { tokens: ["me", "ow"], gaps: [:space, gap] } }

expect tokens("Буль, CAFE\u{301} साबुन \u{1b}[0") == ["буль", "café", "साबुन"]

test "only a hyphen with a letter on each side joins two tokens" {
  expect split(each("me-ow", "-Me\u{2010}ow-", "me\u{2011}ow", "me'-ow")) == me_ow(:hyphen)
  expect split(each("me - ow", "me- ow", "me--ow")) == me_ow(:mark)
}

test "a comma or a dash is a pause, and a quotation mark isn't" {
  expect split(each("me—ow", "me, ow", "me... \"ow\"", "me;ow")) == me_ow(:pause)
  expect split(each("me \"ow\"", "me (ow)", "me\u{37e} ow")) == me_ow(:mark)
}

expect split("Me-ow?") == Speech { ..me_ow(:hyphen), is_question: true }
