# Reviews

## 2027-01-09, at f643830

**Tried,** on the built page in Chromium: about 100 odd drafts (hyphens, apostrophes, symbols, Hangul, left-out
words), painting by mouse and keys, typing Korean, undo, two tabs, downloads, a phone's width, restoring twice and
after a delete, a backup and a notebook cut short, and full storage. On 900 random lines with compounds, breaks and
joins, each layout and verdict matched a separate model that tries every layout. 24,000 made-up words caused no
panic. 2,000 wordings on 32 cells took 0.4 to 2 s, and 33 s only with a number of 135 digits in each. I didn't
listen to the drum.

Below, a line has 3 + 4 either cells unless it's the example's. A word is corrected by typing it alone and clicking it.

### Bugs, worst first

1. **A correction doesn't reach a part that has an apostrophe or a full stop beside its hyphen.**
   - Input: correct `flowerin'` to "flow-rin", and confirm `plum`. Type `Flowerin'-plum by the cold stream`.
   - Right: "Perfect fit", beginning "flow-", "rin-", "plum", undotted. The ticket and README.md say that a part takes
     the syllables of "the word that's spelled just as it is", and she corrected that very spelling.
   - Seen: "1 extra", with the guess "flo-we-rin'-plum", dotted. Yet `Plum-flowerin' by the cold stream` does follow,
     and is a "Perfect fit".
   - Likewise `will-o'-the-wisp` stays a guess after `will`, `o'`, `the` and `wisp` are all corrected or confirmed,
     and so do `rock-'n'-roll` and `U.S.-born`. README.md admits "U.S.". Of `o'` it says only that "O" doesn't reach it.

2. **A pause falls inside a word that has "&" in it, and the line is called perfect.**
   - Input: `The old black-&-white moon sets`.
   - Right: "1 extra, 1 missing", as with `black-and-white`. SPEC.md says that a pause never falls inside a word,
     and README.md that a hyphenated word is one word, and "&" is "and".
   - Seen: "Perfect fit", as "the old black | and white moon sets". The line lists three words for the compound.
     `We heard R&B all night` is a "Perfect fit" too, with the pause after "R".

3. **The word editor calls a guess hers, and saves it over another tab's correction.**
   - Input: open the editor on the guessed `sapphire`. In a second tab, correct it to "sap-phi-er". Go back to the first.
   - Right: the editor shows her three syllables, or says that another tab has changed the word, as deleting a poem
     and editing an original do. SPEC.md says that unconfirmed guesses stay marked.
   - Seen: it shows the guess "sap-phire" under "This is how you've set it." Save then replaces her correction with
     that guess, with no warning.

### For the owner to decide

README.md gives the first two as rules, and names the gap that the others are in.

1. **Should a restore list a compound that it changes?** Make a backup after "confirm all" on `Emerald-green, deep in
   the hills`, on the example's first line. In another browser, correct "emerald" to "em-erald" and confirm "green",
   which makes that line a "Perfect fit". Restore the backup. It says only "Added 0 poems and 5 words.", and the line
   is now "1 extra", with "em-er-ald-green" undotted. The dialog says that a restore "replaces nothing".
2. **Should "confirm all" stop a compound from following its parts?** Click "confirm all 12" on the example's first
   line, and then set "jade" and "green" to unstressed. `Jade-green stream deep in the hills` stays a "Perfect fit",
   while with a space for the hyphen it's "1 clash". "Confirm all" doesn't warn of that, as the editor does. Any
   compound that was confirmed in an older notebook is fixed in the same way, until it's forgotten in Your words.
3. **Should a left-out phrase take its comma with it?** The closest wording of `Cold stream, [so cold / ], runs on to
   the sea` is "Cold stream,, runs on to the sea", and it's downloaded so. `[Oh / ], the moon` gives ", the moon".
4. **Should a full stop with no space after it part two words?** `wait.Then` is one word, like "a.m.", so it has no
   stop, and no pause can fall there. `wait,then` is two.

## 2027-01-09, at 278ce4a

A second look at the same code. What's listed above is still open, and isn't repeated.

**Tried,** on the built page in Chromium, with mouse, touch and key events: painting at eight window sizes, dragging a
line, Ctrl+Z in fields and dialogs, the word editor's typed field, about 20 ways of printing Korean, 45 more odd
drafts, a restore with 121 differences, a frozen tab, a tab reached by Back, blocked storage, and high contrast.
On 120 random drafts with 360 clicks on alternatives, the wordings matched a separate list of the combinations, and
their order and the numbers beside the alternatives agreed with the verdicts. The drum's pitches and times were right
for one rhythm and one wording, though I didn't listen. With 3,000 corrections and 60 other poems, a poem of 150 lines
opened in under a second. The slowest thing was typing a title on the Translation screen, at 0.9 s a key for 30 lines
of 486 wordings.

### Bugs, worst first

1. **One click paints a run of cells.**
   - Input: in a window whose page is 1366 × 768, begin a poem from this original:

         청산리 / 벽계수야 / 수이 감을 / 자랑 마라
         일도 / 창해하면 / 돌아오기 / 어려우니
         명월이 / 만공산하니 / 쉬어 간들 / 어떠리

     In line 1, type `[Emerald / Jade-green] [water / stream] [among / deep in] the hills`. Scroll down 50 pixels.
     With the Strong brush, click line 2's eighth cell, without moving the mouse. I held the button for 30 to 100 ms.
   - Right: that cell alone becomes strong, as it does if line 2 is selected first.
   - Seen: the page jumps, and cells 2 to 8 all become strong. That's saved, and Undo takes it back. At 1440 × 900 it
     needs no scrolling: the scroll bar goes, the row wraps anew, and cells 8 to 12 become strong. It depends on the
     size: it happened at 1280 × 720 too, but not at 1536 × 864.

2. **In a high-contrast theme, the painted rhythm can't be seen.**
   - Input: open the example with `forced-colors: active`, which Windows' contrast themes set. I emulated it.
   - Right: strong, weak and either cells can be told apart, since showing the rhythm is what the page is for.
   - Seen: all three are the same empty ring, with no fill, in the grid and in the ranking. Painting a blank line
     strong or weak changes nothing that she can see.

3. **A pause falls inside a fraction, and the line is called perfect.**
   - Input: on 3 + 4 either cells, `The pale ½ moon has set`, or `Walked 1½ miles to sea`.
   - Right: "½" and "1½" are each one word, as "10,000" is. SPEC.md says that a pause never falls inside a word.
   - Seen: each is a "Perfect fit", the first as "the pale 1 | 2 moon has set". "1½" is listed as the words "11" and
     "2", so it can't be corrected. If "11" has been corrected to "e-lev-en", "1½" begins with that, undotted.

### For the owner to decide

Each is in a part that README.md calls only tested.

1. **Should Undo bring back a draft that she has just typed over?** In a blank line, type `The [bright / full] moon
   fills the hills`, select it all, and type `x`. The Undo button empties the field, and Redo gives "x". The draft is
   gone for good, as Ctrl+Z in the field no longer finds it either. Ctrl+Z before the button does work.
2. **Should deleting a hyphen in the word editor move the stress?** In the typed field, changing "di-a-bo-lic" to
   "dia-bo-lic" moves the stress from "bo" to "lic", and "be-lieve" to "believe" leaves it unstressed. The join button
   keeps the stress in both. The cards show the change, but Enter saves it for all her poems.
3. **Should a restored poem be told from its namesake?** Change the example's first line, make a backup, and restore
   it in a new browser. It says "Added 1 poem", but the untouched example stays open, and the menu has "Green Stream,
   by Hwang Jini" twice. Nothing says which is newer, so she could work on the wrong one, or delete the right one.
4. **Should a correction to "O" reach "o'"?** Set "O" to stressed. On the example's first rhythm, `Cup o' wine, deep in
   the hills` is "1 clash", with "o" undotted, though she never confirmed "o'". The two can't be set apart.
5. **Should tracing know two more ways of printing a sijo?** `청산리 (靑山裏) 벽계수야`, with a space before its gloss, is
   3 + 3 + 4, and not 3 + 4. An old-spelling block that's a private-use character, as in older Korean documents, gets
   no cell: `말` + U+E982 + ` 없다` is 1 + 2, and not 2 + 2. Neither gives a warning.

## Since then

Nothing above is open. The owner chose to keep the first review's first bug and the subjects of all nine questions,
and README.md gives them under "Limits". The other five bugs are fixed.
