# Reviews

## 2027-01-09, at f643830

**Tried,** on the built page in Chromium: about 100 odd drafts (hyphens, apostrophes, symbols, Hangul, left-out
words), painting by mouse and keys, typing Korean, undo, two tabs, downloads, a phone's width, restoring twice and
after a delete, a backup and a notebook cut short, and full storage. On 900 random lines with compounds, breaks and
joins, each layout and verdict matched a separate model that tries every layout. 24,000 made-up words caused no
panic. 2,000 wordings on 32 cells took 0.4 to 2 s, and 33 s only with a number of 135 digits in each. I didn't
listen to the drum.

Below, a line has 3 + 4 either cells unless it's the example's. A word is corrected by typing it alone and clicking it.

### Bugs, worst first

1. **A correction doesn't reach a part that has an apostrophe or a full stop beside its hyphen.**
   - Input: correct `flowerin'` to "flow-rin", and confirm `plum`. Type `Flowerin'-plum by the cold stream`.
   - Right: "Perfect fit", beginning "flow-", "rin-", "plum", undotted. The ticket and README.md say that a part takes
     the syllables of "the word that's spelled just as it is", and she corrected that very spelling.
   - Seen: "1 extra", with the guess "flo-we-rin'-plum", dotted. Yet `Plum-flowerin' by the cold stream` does follow,
     and is a "Perfect fit".
   - Likewise `will-o'-the-wisp` stays a guess after `will`, `o'`, `the` and `wisp` are all corrected or confirmed,
     and so do `rock-'n'-roll` and `U.S.-born`. README.md admits "U.S.". Of `o'` it says only that "O" doesn't reach it.

2. **A pause falls inside a word that has "&" in it, and the line is called perfect.**
   - Input: `The old black-&-white moon sets`.
   - Right: "1 extra, 1 missing", as with `black-and-white`. SPEC.md says that a pause never falls inside a word,
     and README.md that a hyphenated word is one word, and "&" is "and".
   - Seen: "Perfect fit", as "the old black | and white moon sets". The line lists three words for the compound.
     `We heard R&B all night` is a "Perfect fit" too, with the pause after "R".

3. **The word editor calls a guess hers, and saves it over another tab's correction.**
   - Input: open the editor on the guessed `sapphire`. In a second tab, correct it to "sap-phi-er". Go back to the first.
   - Right: the editor shows her three syllables, or says that another tab has changed the word, as deleting a poem
     and editing an original do. SPEC.md says that unconfirmed guesses stay marked.
   - Seen: it shows the guess "sap-phire" under "This is how you've set it." Save then replaces her correction with
     that guess, with no warning.

### For the owner to decide

README.md gives the first two as rules, and names the gap that the others are in.

1. **Should a restore list a compound that it changes?** Make a backup after "confirm all" on `Emerald-green, deep in
   the hills`, on the example's first line. In another browser, correct "emerald" to "em-erald" and confirm "green",
   which makes that line a "Perfect fit". Restore the backup. It says only "Added 0 poems and 5 words.", and the line
   is now "1 extra", with "em-er-ald-green" undotted. The dialog says that a restore "replaces nothing".
2. **Should "confirm all" stop a compound from following its parts?** Click "confirm all 12" on the example's first
   line, and then set "jade" and "green" to unstressed. `Jade-green stream deep in the hills` stays a "Perfect fit",
   while with a space for the hyphen it's "1 clash". "Confirm all" doesn't warn of that, as the editor does. Any
   compound that was confirmed in an older notebook is fixed in the same way, until it's forgotten in Your words.
3. **Should a left-out phrase take its comma with it?** The closest wording of `Cold stream, [so cold / ], runs on to
   the sea` is "Cold stream,, runs on to the sea", and it's downloaded so. `[Oh / ], the moon` gives ", the moon".
4. **Should a full stop with no space after it part two words?** `wait.Then` is one word, like "a.m.", so it has no
   stop, and no pause can fall there. `wait,then` is two.
