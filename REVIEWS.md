# Reviews

## 2027-01-06, at 3c65b51
Two bugs, neither in corrections or saving. Inputs are for `tmp/main --seed 1`, unless another seed is given.

### What was tried
- 1,000 random whole games, with clashing sounds, other scripts and 8,900 corrections. None panicked or gave
  two words one sound. 200 were also split into sittings, and printed the same story.
- 40 games saved before there were corrections. All opened as they did then.
- Save files that were empty, cut short, doubled, linked, a pipe, a folder, replaced in play or used by two
  sittings. The program piped into itself, bad UTF-8, and lines of 1 MB (1.3 s at most).
- Odd names, nearly right corrections, and everyday English at each kind of question on the telephone.

### Bugs
1. **A right answer that begins with "what" or "why" costs you the word.**
   - Input: 54 empty lines, after which Wren asks "What was our word for towel?". Then `what about bundo?`
     and `bundo`. The word hasn't been shown or hinted at during the call.
   - Right: the first line answers her, and "bundo" is under "You kept these for her". Rule 8 in NOTES.md says
     that it's mine "if I give the right answer before I'm shown it, however unsure I sound". NOTES.md excepts
     a question such as `what does woof mean?`, but this line offers the word and asks nothing about it.
     `how about bundo?` earns it, and so does `I forget. What about bundo?`.
   - Seen: the word's moments are replayed, she asks again, and the ending has it under "You found these
     together". `what was it... bundo?` and `why, bundo of course` do the same. So does `what about hoosh?`
     after 52 empty lines, at "Have you got any more?".
2. **A hyphenated name loses its first part, if that's a small English word.**
   - Input: 13 empty lines, and then `me-ow` for the cat.
   - Right: "meow". NOTES.md says "Spaces and hyphens in a new word are closed up", and this is one word, with
     no lead-in such as "let's call it". `I meant me-ow` does give "meow".
   - Seen: the cat is "ow", and `meow` is a miss when she asks for it on the telephone. Likewise `a-choo` gives
     "choo", `do-dah` "dah" and `oh-la-la` "lala". If "meow" is a word already, `me-ow` isn't heard as it, and
     still makes "ow".

### For the owner to decide
These follow the ticket or NOTES.md, but could hurt a player. Each was seen.
- **Putting Wren right can rename another word.** After `blib` and `zing` she says "Bwib!", and
  `no, I meant blib, not bwib` turns the sign's "zing" into "blibnotbwib". Once she's answered, that can't be
  undone. Should a line that has another of our words in it be a correction?
- **A nearly right correction names the next thing.** After `bilb`, `I mean blib` or `oh I meant blib` calls
  the sign "blib". The soap's typo stays, and it can never be "blib". `no, sorry, I meant blib` is turned down,
  and a plain `I meant blib` then names the sign too. Should more wordings count?
- **A corrected typo still counts against you.** After `zing` and `I meant blib`, the sign can't be "zing".
  And if the duck is `qua`, then `I meant quab`, her hint "Qua...?" on the telephone counts as showing the word,
  so `quab` doesn't earn it. Without the typo it does. Should a typo be forgotten?
- **Talk about Mum's death is taken for a command.** With seed 2, after 45 empty lines, `I'll never forget her`
  gets help with forgotten words, and `I remember Mum humming` asks for Mum's word. Both show it, so it can't
  be yours. Should they be speech during the call, as `What's wrong, love?` is?
- **A wrong translation can cost another word.** After 46 empty lines, `I remember, it was the duck` shows the
  duck's word, which she would have asked for next. `it was the duck` doesn't. Should they be the same?
- **A name can't be typed with an act as its first piece.** `tickle-toes` teases and `hug-a-bug` comforts, even
  when "hugabug" is the word that she's asking for. Should a hyphen hold a word together here too?

### What README.md calls proved
Each sentence was read against its claims. README.md now says that:
- a right answer is only proved to count once it has been sorted as speech, remembering or forgetting (bug 1);
- how a name or a correction is spelled from the line is only tested (bug 2);
- picking words out of a line is proved, but a name, a conversation and free play aren't proved to act on them;
- a save is proved to succeed before the answer, but what it writes, and that a sitting carries on from what it
  read, are only tested.
