# Notes

## Open questions
- May these three answers change? In each, English that the player didn't type is heard as a piece of a word.
  For now they stay as they were. Without them, `refusals.run_on` could go, and `Game.gist` needn't
  swap any token, but a saved game with such a line would be refused.
  - `of course not, zing` refuses a word "nozing", if there is one, and doesn't offer "zing".
  - In a conversation, `it isn't home` says a word "nothome", if there is one.
  - As a name, `zig zag zog what about` is "zigzagzoghowabout". When she asks for any others,
    `any what about` says a word "anyhow".

## Rules that must always hold
1. Every word of ours comes from something we did, and asking about it brings that moment back.
2. A word's sound or meaning only changes in a step that I was shown, and never in a way that I've just
   refused by name.
3. A word keeps the mood it was born in and all that it has meant, whatever happens to it later.
4. Splashing, teasing and comforting always change the mood.
5. Forgetting a word never upsets my twin, costs me a word or leaves me stuck. On the telephone,
   forgetting in a conversation shows me no word that Wren hasn't just used, apart from one that the
   same line asks about.
6. No two of our words sound the same. Every way that a word has been said is always understood, and no
   other word can have it. That includes a sound that I corrected, and a worn-down compound said in full.
7. My twin's English thins out bath by bath, until she speaks none in the last one.
8. On the telephone, a word is mine if I say it or translate it before I'm shown it. A right answer counts
   whole or in pieces, with doubt before or after it, but saying that I don't know never earns a word by
   itself. After her hint, a word is mine only if I say all of it, in a way that it has really been said.
9. However I split a game into sittings, I get the story and the ending that the same lines give in one, so
   leaving never earns me a word or costs me one. Only `quit` and lines at the forty-year note don't count.
10. With `--save`, a line is saved before I see its answer, and FILE always holds one whole game, even if the
    program is killed or two sittings use it. A file that isn't my saved game is never changed, and without
    `--save` nothing is written.
11. A saved game opens as I left it if its lines all count as they did. Otherwise it's refused, and never
    opens as a different game.
12. A correction changes the sound of that one word, and nothing else. It isn't an answer to Wren, or
    practice for her.
13. A hyphenated name that Wren accepts as a new noise has all of its pieces.

## Other rules that a player would notice

### Words and names
- A word is letters of any script, in lower case. Spaces and hyphens in a new word are closed up.
- A name's lead-in, such as "let's call it", is dropped.
- A new word can't be a command, or English that the game knows. Wren also turns a name down if more than half
  of its pieces are English, as with `up-a-daisy`.
- If Wren's own word is taken, she adds an "o" until it isn't.
- Two old words make a compound, of the sounds that you typed, even if one of them has been mispronounced since.
- Two words side by side that make a compound are heard as it, even with a comma between them. Each
  also counts as said, so it's a right answer, practice for Wren, and yours on the telephone.
- A compound may spell English. "Bub" and "ble" make "bubbleo", and "bubble" then says that word, and no
  longer means the bubbles.
- A near miss counts as the word. It has three letters or more, with one added, dropped, changed or swapped
  with the next. If it's near two words, it's the one that was made or changed last.
- The English for a thing or a person is also known with an s on, as in "ducks" or "the cat's name".

### The mood
- Each bath, and some events in it, set the mood. In free play, a word that's said by itself brings back
  the mood it was born in, even an upset one.

### Mispronouncing and stretching
- A mispronunciation sticks if you repeat it, tease, splash or say nothing. It doesn't if you say the
  word properly or comfort her. Each repeat of it counts as saying that word once, and no other, however
  unlike the old sound it is.
- To name a feeling, Wren picks a thing that's like it, and prefers a word born in the present mood. You
  may offer any other thing's word that has no feeling yet, apart from the towel's.
- A word that you refuse doesn't count as said to her. The rest of the line decides, and if it chooses
  nothing, she's still waiting.
- A refusal lasts for its line only. After `not bwib`, an empty line leaves it to her, and the word changes.
- At a stretch, `of course not zing` refuses "zing". With a comma or another pause before it, the word is your
  offer, unless it's the one that Wren put forward. So `of course not, blib` leaves her waiting if "blib" is
  hers, though `no, blib` stretches it. A quotation mark isn't a pause, and no pause counts after "I remember".

### Conversations
- "Can't", "cannot", "won't", "isn't", "aren't", "don't" or "doesn't", straight before an English word that
  Wren has a reply to, is heard as "not" would be. So `we aren't sure` gets help, as `not sure` does, where
  she has a reply to a yes.
- `what does WORDS mean` asks about the first of WORDS, if each of them is ours or a near miss. Nothing in
  that line counts as said to her.
- Help lists the words in what Wren has just put to you. In the bath, it also lists each one that she has a
  reply to.

### Asking
- `what does glug mean? I forget` brings the word back as well as getting help, unless it answers her.
- `glug?` is the same as `ask glug` in free play, and in a conversation where Wren has just used the
  word. So it neither earns the word nor counts as practice.
- A question with none of your words in it is about the meaning that it ends with, if that's worded as `words`
  shows it.
- "I remember" with one of your words after it says that word. With anything else it asks, unless
  that's the translation that she wants.

### Answering
- When Wren wants a word, a first miss gets its beginning, a second gets the word, and at the third you
  say it together.
- When she asks for one word, a line that begins with "what", "what's" or "why" and holds it is that
  answer, unless it has "mean" or "means" in it. When she wants a name or any others, "what about" is heard
  as "how about".
- A doubt's own first words, such as the "I'm" of "I'm not sure", are never a piece of an answer. So
  `fizz I'm not sure` doesn't say "fizzim", though `fizz im, not sure` and `fizz-im not sure` do.
- A translation is right only if it names what the word was first made for. After a wrong one, she
  tells it, as after an empty line. None of your own words is earned by saying it there.
- When she asks for any others, every word is a right answer, and the English for a thing or a person gets you
  its word. The English for a feeling doesn't, since "yes" and "got" are just how people answer. Failing that,
  a line whose first key word is a no goes on.

### The telephone
- The seed picks one of three reasons for the call: Mum's death, an operation or an apology.
- Until the ending is up, "look" or "I look" with more after it is speech. So is a line that begins with
  "what", "what's" or "why" and would bring a word back by its English, unless it has "word for" or "we call"
  in it, as whole words.
- Wren keeps a word for life if you said it to her twice after it was made, but she has always lost the
  towel's, and never offers it. One that she has for life only counts as hers if she says it first, or you
  earn it. A word in her news is hers too, unless it has already come up.
- A hint doesn't show a word, unless the hint is the whole word, as it's said now or as it once was.
- After her hint, a near miss of that word gets "Near enough" and moves the story on, but the word counts as
  shown. A mispronunciation of hers that never stuck is at best a near miss.
- A word that neither of you kept was "found together" if you were shown it during the call, and is
  otherwise "in the bath all along". Nothing that you type after the ending counts.

### `I meant WORD`
- Wren doesn't say why a line is no correction. As a name, it's heard without its "oops".
- A word can be corrected back to an earlier sound of its own, and a worn-down compound to its full one.
- Two old words as WORD are only closed up, and never worn down.
- WORD is English if Wren would wrinkle her nose at it as a name, either with spaces between its pieces or
  closed up. A line that says that you forget, such as `I meant... no idea`, gets help.
- A word can be corrected to the way that Wren has just mispronounced it. She goes on waiting for your answer,
  and whatever that is, the word has no further change to make. No other word can be corrected to that sound.
- A wrong answer, a hint, or a word that she won't stretch doesn't end the chance to correct. A name that she
  turns down does, even if that line began with "I meant".

### Stopping, and `--save`
- The end of the input is the same as `quit`.
- Coming back shows `(Carrying on where you left off.)`, the chapter's heading, the answer to the last line
  that left Wren waiting for something new, and the prompt as `look` gives it. That answer is shown without
  its own prompt, or anything before the heading. Before any such line, it's the start of the first bath.
- Pointing at something new in free play leaves her waiting for something new, and so does naming it.
  A correction doesn't, so the answer that you come back to has the word as it was first typed.
- A finished game comes back at "What was kept". The empty line that ends the story is like `quit`.
- At the forty-year note, whatever counts as an empty line goes on, such as `wait` or `go on`, and `quit`
  or `exit` stops. Any other line, even `help`, only repeats the note. A sitting that ends there in any way
  comes back at the call's heading, without the note.
- Every goodbye is followed by `(Your game is saved.)`, including the one at the end of the story.
- A refusal prints none of the story. It exits with 2 for a `--seed` that isn't the saved game's, and with 1
  for a FILE that isn't a whole saved game that this version can play, or that can't be read or made.
- If a line can't be saved, the game says so and exits with 1, without answering it.
- If the program is killed or the disk fails just after a line has reached FILE, that line counts, though I
  never saw its answer.
- A sitting only saves over what it last read or wrote. If another sitting has played on, or FILE has become
  something else, its next line can't be saved. If FILE has been removed, it's made again.
- A sitting that another has played on from can still `quit`, as all of its lines are in FILE. If they
  aren't, and FILE can't be made again, it exits with 1 in place of the goodbye.
- A later version's change to a scene that hasn't begun doesn't get a saved game refused.
