# Notes

## Open questions
- The spec doesn't mention saving. A childhood is played in one sitting, and nothing is saved.

## Rules that must always hold
1. Every word of ours comes from something we did, and asking about it brings that moment back.
2. A word's sound or meaning only changes in a step that I was shown.
3. A word keeps the mood it was born in, whatever happens to it later.
4. Splashing, teasing and comforting always change the mood.
5. Forgetting a word never upsets my twin, costs me a word or leaves me stuck.
6. No two of our words sound the same, and a way I once said a word is always understood.
7. The English thins out bath by bath, until my twin speaks none in the last one.
