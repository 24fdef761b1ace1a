# Reviews

## 2027-01-06, at 3c65b51
Two bugs, neither in corrections or saving. Inputs are for `tmp/main --seed 1`, unless another seed is given.

### What was tried
- 1,000 random whole games, with clashing sounds, other scripts and 8,900 corrections. None panicked or gave
  two words one sound. 200 were also split into sittings, and printed the same story.
- 40 games saved before there were corrections. All opened as they did then.
- Save files that were empty, cut short, doubled, linked, a pipe, a folder, replaced in play or used by two
  sittings. The program piped into itself, bad UTF-8, and lines of 1 MB (1.3 s at most).
- Odd names, nearly right corrections, and everyday English at each kind of question on the telephone.

### Bugs
1. **A right answer that begins with "what" or "why" costs you the word.**
   - Input: 54 empty lines, after which Wren asks "What was our word for towel?". Then `what about bundo?`
     and `bundo`. The word hasn't been shown or hinted at during the call.
   - Right: the first line answers her, and "bundo" is under "You kept these for her". Rule 8 in NOTES.md says
     that it's mine "if I give the right answer before I'm shown it, however unsure I sound". NOTES.md excepts
     a question such as `what does woof mean?`, but this line offers the word and asks nothing about it.
     `how about bundo?` earns it, and so does `I forget. What about bundo?`.
   - Seen: the word's moments are replayed, she asks again, and the ending has it under "You found these
     together". `what was it... bundo?` and `why, bundo of course` do the same. So does `what about hoosh?`
     after 52 empty lines, at "Have you got any more?".
2. **A hyphenated name loses its first part, if that's a small English word.**
   - Input: 13 empty lines, and then `me-ow` for the cat.
   - Right: "meow". NOTES.md says "Spaces and hyphens in a new word are closed up", and this is one word, with
     no lead-in such as "let's call it". `I meant me-ow` does give "meow".
   - Seen: the cat is "ow", and `meow` is a miss when she asks for it on the telephone. Likewise `a-choo` gives
     "choo", `do-dah` "dah" and `oh-la-la` "lala". If "meow" is a word already, `me-ow` isn't heard as it, and
     still makes "ow".

### For the owner to decide
These follow the ticket or NOTES.md, but could hurt a player. Each was seen.
- **Putting Wren right can rename another word.** After `blib` and `zing` she says "Bwib!", and
  `no, I meant blib, not bwib` turns the sign's "zing" into "blibnotbwib". Once she's answered, that can't be
  undone. Should a line that has another of our words in it be a correction?
- **A nearly right correction names the next thing.** After `bilb`, `I mean blib` or `oh I meant blib` calls
  the sign "blib". The soap's typo stays, and it can never be "blib". `no, sorry, I meant blib` is turned down,
  and a plain `I meant blib` then names the sign too. Should more wordings count?
- **A corrected typo still counts against you.** After `zing` and `I meant blib`, the sign can't be "zing".
  And if the duck is `qua`, then `I meant quab`, her hint "Qua...?" on the telephone counts as showing the word,
  so `quab` doesn't earn it. Without the typo it does. Should a typo be forgotten?
- **Talk about Mum's death is taken for a command.** With seed 2, after 45 empty lines, `I'll never forget her`
  gets help with forgotten words, and `I remember Mum humming` asks for Mum's word. Both show it, so it can't
  be yours. Should they be speech during the call, as `What's wrong, love?` is?
- **A wrong translation can cost another word.** After 46 empty lines, `I remember, it was the duck` shows the
  duck's word, which she would have asked for next. `it was the duck` doesn't. Should they be the same?
- **A name can't be typed with an act as its first piece.** `tickle-toes` teases and `hug-a-bug` comforts, even
  when "hugabug" is the word that she's asking for. Should a hyphen hold a word together here too?

### What README.md calls proved
Each sentence was read against its claims. README.md now says that:
- a right answer is only proved to count once it has been sorted as speech, remembering or forgetting (bug 1);
- how a name or a correction is spelled from the line is only tested (bug 2);
- picking words out of a line is proved, but a name, a conversation and free play aren't proved to act on them;
- a save is proved to succeed before the answer, but what it writes, and that a sitting carries on from what it
  read, are only tested.

## 2027-01-06, a second look, at 865d32c
Three more bugs, each of which makes the ending untrue. Inputs are for `tmp/main --seed 1`, unless another seed
is given.

### What was tried
- Ways of saying that you don't know, unsure answers in pieces, Wren's practice, and refusals in English.
- In 12 games, every pair of words in the last bath (she spoke no English), and asking by every listed meaning,
  in the bath and on the telephone (each brought back the right word).
- A real terminal, from 1 to 300 columns wide. Ctrl-D, signals and closing it lost no saved line.
- CRLF, a byte order mark, capitals in other scripts, the largest and smallest seeds, odd names for FILE, and
  files beside it that are named like locks or backups. Nothing went wrong.

### Bugs
1. **Saying that you don't know a word, or asking what it means, can make it yours.**
   - Input: seed 2 and 44 empty lines, after which Wren rings about Mum and says "Gurra." Then
     `I don't really remember gurra`.
   - Right: help, and "gurra" under "She kept these for you", as `I don't remember gurra` gives. Rule 8 in
     NOTES.md says that "saying that I don't know never makes it mine", and names no particular wording.
   - Seen: no help. She says "You've still got it", the call moves on, and the ending has it under "You both
     still had". `I don't even know what gurra means`, `I can't recall what gurra means` and
     `gurra? what does gurra mean?` do the same, though either half of that last one asks. After 45 empty
     lines, `sorry, what does lala giddlethith mean?` earns both words. Without the "sorry", it earns neither.
2. **A right answer in pieces is lost if "I'm not sure" follows it.**
   - Input: 5 empty lines, `snuggle up` for the towel, and 48 empty lines, after which she asks "What was our
     word for towel?". Then `snuggle up? I'm not sure`.
   - Right: that answers her, and "snuggleup" is under "You kept these for her". It's typed just as it was
     named, and rule 8 says "however unsure I sound". `I'm not sure, snuggle up?` and `snuggleup? I'm not sure`
     both earn it.
   - Seen: the word is shown, she asks again, and the ending has it under "You found these together". So it goes
     with a towel named `wrap-me`, and the answer `wrap-me? not sure`.
3. **Saying a word her way doesn't always count as saying it, so Wren loses a word that she should keep.**
   - Input: seed 2, and `slib`, `zing`, `wib` (after her "Wib!"), `glug`, `wib`, 41 empty lines and `wib`.
   - Right: she still has the soap's word on the telephone, and asks what it meant. NOTES.md says "Wren keeps a
     word for life if you said it to her twice after it was made", and the game took both as the word. She does
     keep it after `blib`, `zing`, `bwib`, `glug`, `bwib`, and after `slib` in place of each `wib`.
   - Seen: she has lost it, and asks "What was the very first one?". The ending has it under "You kept these for
     her", and no answer can put it under "You both still had".

### For the owner to decide
These follow README.md or NOTES.md, or aren't covered there, but could hurt a player. Each was seen.
- **Calling her "love" can still give away the towel's word.** After 47 empty lines, she asks for the duck's.
  `remind me, love` and `what was our word for the duck, love?` both show "bundo", which then can't be earned at
  her last question. So does `Remember I love you`, with seed 2 after 45. Should "love" ever name the word asked about?
- **In a conversation, `of course not` is a yes.** After 45 empty lines, she asks if the two of you are gone for
  good, and takes it as "yes". After 37, she mouths your word for yes. Should it be a no, as at a stretch?
- **Plain English can earn a word.** With seed 2, after 44 empty lines, `I'll pack a bag` gets "Near enough", and
  the ending says that you kept "wack". With seed 4, `I'll be there by noon` earns "noom". Should a near try
  count in the middle of an English sentence?
- **Asking about one word can give you another.** After 44 empty lines, `ask pleep` prints "You sail wack through
  the wall", and `wack` then still earns the duck's. Should a word in a replayed scene count as shown?
- **A stretch can go to a word that you turned down.** After 10 empty lines, she offers the soap's "woop".
  `not woop or blinka` stretches "blinka", and both `not the soap, ok?` and `ok, the sign` stretch "woop". Should
  she still be waiting?
