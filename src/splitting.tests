expect tokens("Буль, CAFE\u{301} साबुन \u{1b}[0") == ["буль", "café", "साबुन"]

test "only a hyphen with a letter on each side joins two tokens" {
  expect split(each("me-ow", "-Me\u{2010}ow-", "me\u{2011}ow", "me'-ow"))
    == Speech { tokens: ["me", "ow"], hyphens: Set.of([1]) }
  expect split(each("me - ow", "me- ow", "me--ow", "me—ow", "me, ow"))
    == Speech { tokens: ["me", "ow"], breaks: Set.of([1]) }
}
