# Verse Rhythm Grid

This is a page for translating verse, made with Korean in mind. You paint the rhythm that each line
should have, and the page ranks your alternative wordings by how well they fit it. It runs in the
browser, with no server, and saves your work there.

## Start it

Run `stet run --watch`, which needs Node 22.15 or later, and open http://127.0.0.1:8080. The first
visit shows a sijo by Hwang Jini. Stet's pages are experimental, and this one has been tried only
in Chromium.

## Fit a line

1. Choose **Poems**, **New poem…** and **Begin**. The new line has three cells, a pause and four more.
2. Pick **Strong**, and click cells 1, 3, 4 and 7. Pick **Weak**, and drag from cell 5 to cell 6. Cell 2
   still takes either kind of syllable.
3. Type `[Emerald / Jade-green] stream, [deep / hidden] in the hills` as your English. The page ranks
   the wordings, and shows each flaw in its cell.

   | Wording | Verdict |
   |-|-|
   | Jade-green stream, deep in the hills | Perfect fit |
   | Emerald stream, deep in the hills | 1 extra |
   | Jade-green stream, hidden in the hills | 1 extra |
   | Emerald stream, hidden in the hills | 2 extra |

4. Dotted words are guesses, and the page has given "emerald" three syllables. To say it with two, click
   **em·er·ald**, click the link between "er" and "ald", and **Save**. "Emerald stream, deep in the hills"
   is now a perfect fit, and comes first.
5. Click **Keep** beside it. **Translation** shows it beside any original, to copy or download.

You can also begin a poem from its Korean, hold an alternative to sift the ranking, and hear a wording
on the drum. **Your words** lists your corrections, and the **Poems** menu makes a backup.

## What's proved

These hold for every draft, rhythm and set of corrections, and for each ranked wording, the kept one and
the one that stands in the poem. It isn't proved that the page always reaches an answer.

| Rule | What's proved | Where, in site/src/rules |
|-|-|-|
| A pause never falls inside a word, or on a join. | Each syllable is in just one cell, in order. What's said before a pause ends a word that isn't joined to the next. A row is divided just at its pauses, and leaves out no cell. | juncture, fit, scan, ranking, sifting, rhythm |
| Your breaks take the pauses. | Either every break is on a pause, or every pause between two cells has a break of its own. | juncture, fit, search, taking |
| Your corrections override the guess. | A corrected word is fitted with just your syllables and stresses. Otherwise, each part of a hyphenated word has your correction or else the guess, and a word with no corrected part has just the guess. Correcting or forgetting a word changes only that word, and those that have it as a part. Confirming, restoring, and adding, changing or deleting a poem never replace a correction. | lexicon, scan, sifting, notebook |
| No correction is replaced unseen. | Saving or forgetting a word is refused, and changes nothing, just when its correction isn't the one that you were shown, or that of a part that it follows isn't. | lexicon |
| Unconfirmed guesses stay marked. | A word is marked until you've corrected or confirmed it, or every part of it that's said. An unmarked word has only syllables from Your words. A fit is said to have guesses just when it has a marked word. Confirming saves just the guesses that you confirm, as they were shown. A line lists just the words that are fitted in it. | lexicon, scan, tiles, sifting |
| A perfect fit matches everything. | Every syllable of every word is fitted. The verdict is "Perfect fit" just when each required cell holds one syllable that suits it, each optional cell holds one or none, no break is spare and no pause is awkward. A cell has a clash, an extra or a missing syllable just when it isn't matched. A spare break or an awkward pause is placed where it falls. | draft, scan, juncture, fit, tiles |
| Every combination is ranked. | Each way to pick from the brackets is listed, unless it has no words. Those that are alike are listed once, and nothing else is listed. A draft whose brackets can be read is refused only if it's over a limit, and then none of it is ranked. | draft, sifting |
| The ranking is fair. | Of the layouts that keep the first two rules, none costs less than the one that's shown, or costs the same and runs over fewer stops. The wordings are in that order too, by the costs under "Ranking". | search, ranking, tiles |
| What you keep stands. | The wording in the poem is the kept one, or else one that no other beats. Restoring a backup or adding a poem leaves your poems as they were, and deleting a poem removes no other. | sifting, notebook |
| A restore leaves out no correction in silence. | Each of the backup's corrections is taken in, or else is reported. It's reported just when Your words already has that word, with different syllables or stress. | notebook |

That a rhythm has 1 to 32 cells, and a correction at least one syllable, is checked whenever one is
made or loaded.

## What's only tested

- **Reading what you type** comes before the proofs, which start from what it finds. That covers the
  brackets, closing up a left-out word, finding each word, said symbol, mark and stop, the spelling that a
  word is looked up by, how a wording reads without its marks, and which wordings are alike.
- **The guess** comes from spelling rules and a short word list. It's tested on common words, and is often
  wrong on others, such as "asunder". Nor is it proved that each said symbol gets a syllable, that a part
  is guessed alone as it is within its word, or which parts are silent, as the full stop is in "a-.-b".
- **The screens** are read back after each of 45 mixed steps, in site/src/screens.tests. The compiler does
  make them get their fits from desk.stet, which has your corrections. That each says which correction it
  showed you is only tested.
- **The styles and the mouse** are tried by the scripts in test/. They check that a guess's dots and each
  flaw are drawn, though not that they're easy to see, and paint at five window sizes. High contrast was
  emulated, and not tried on Windows.
- **The controls and your saved work** are only tested. That covers the word editor, keeping, holding, the
  tools, tracing, Undo, saving, unreadable work, two tabs, which poems a backup adds, and a restore's list.
  The drum's timing is tested, but nobody has listened to it.
- **The exact counts** of guesses and of each kind of flaw are only tested, as are ties that stops don't settle.

## The rules, by subject

### Painting and tracing

- In a high-contrast theme, a strong cell is full, an either cell half full, a weak one empty and an
  optional one dashed, and so are their brushes.
- A click paints just the cell that you pressed. A drag paints the cells of that line that it passes over,
  so going down a wrapped line leaves the rest of each row alone. The line is selected when you let go.
- Tracing finds a Korean line's cells and pauses. Each block of Hangul and each Chinese character gets a
  cell, apart from a gloss such as the one in "청산(靑山)". Digits and Latin letters get none.
- A device with no Korean font is shown the original in Latin letters.
- **Limit:** Tracing counts a gloss after a space, as in "청산 (靑山)", and skips private-use characters. Take
  out the space first, and give such a character its cell with the Add tool.

### Drafts

- Alternatives go in brackets, and an empty one leaves its words out, as in `the moon [is / ] rising`. A
  new row is another wording of the whole line.
- A space between a bracket and the text inside it counts as if it were just outside, for every alternative,
  so `the moon[ is / ] rising` gives "the moon is rising". A space beside a slash, or in brackets that hold
  nothing else, counts for nothing, so `[un / ]seen` builds one word.
- In a wording, ". . ." becomes "...", and a wide gap becomes one space.
- Wordings are alike if they read, break and join alike, as `the^sea` and `the ^ sea` do. They're shown
  as first typed, and are kept together.
- A draft may have 2,000 wordings of 160 letters. Combinations that are alike each count, and spaces, marks
  and punctuation count as letters. A larger draft is refused with a reason. A line whose draft is refused
  is blank in a copy or a download, unless you've kept a wording for it.
- **Limit:** A comma outside the brackets stays when a phrase is left out. Put the phrase's own comma inside,
  as in `Cold stream, [so cold, / ] runs on`.
- **Limit:** A left-out word leaves its space beside a horizontal bar (―) or a figure dash (‒). Use an em
  dash, an en dash or two hyphens, which close up.

### What makes a word

- "Jade-green", "o'er", "will-o'-the-wisp" and "10,000" are each one word. A round bracket alone never parts
  two words, so "(un)seen" is said as "unseen".
- An "&" that touches two words is read as "-and-", even through punctuation that can be inside a word. So
  "R&B", "black-&-white" and "rockin'&rollin'" are hyphenated words, and the first is listed as "r-and-b".
  Any other "&" is the word "and", which matters before a pause too.
- The symbols % ° + = @ # and the currency signs are said, and other symbols are silent. A said symbol
  belongs to the word that it touches, so a correction to "9" doesn't reach "9%" or "$9". Alone, it's a word
  of its own. "%" is guessed as "per-cent", and each of the others as one syllable.
- A fraction, as one character or with a fraction slash (⁄), is one word with the digits that touch it. It's
  spelled as you typed it, so "1½", "½", "1⁄2" and "11" are all corrected apart. Its guess has a syllable for
  each character. No other single character, such as "℅", is parted either.
- **Limit:** "wait.Then" is one word, as "a.m." is. Put a space after the full stop.

### Corrections

- A spelling has one reading, in capitals or small letters, and in all your poems.
- A syllable can be set to go either way, and then suits any cell. Many small words, such as "you" and "in",
  are guessed to.
- In Your words, "The page's guess" is what it would say with none of your corrections.
- A hyphenated word follows its parts as they change, and has no row in Your words. A part is all that lies
  between hyphens or the word's ends. It takes your correction to the word that's spelled just as it is, or
  else is guessed. So "fire" reaches "fire-lit" and "camp-fire", but not "fires", "fire's" or "firelight".
  The whole word is dotted, and counts as one guess, until you've corrected or confirmed every part that's said.
- A correction to the whole word comes before its parts, and never reaches them or a longer word. You make
  one by saving the word in the editor, or by confirming it while it's dotted, which keeps the syllables that
  you were shown. Forget it, or "Go back to the guess", and the word follows its parts again.
- **Limit:** "Confirm all" or a restore can make such a correction without telling you. Forget it in Your words.
- **Limit:** A part with an apostrophe or a full stop beside its hyphen stays a guess, as in "flowerin'-plum",
  "will-o'-the-wisp" and "U.S.-born". Correct the whole word.
- **Limit:** "O" and "o'" are one spelling, so they share a correction. Set it to go either way, or write "Oh".
- **Limit:** In the editor's typed field, stresses stay by position, so deleting a hyphen can move one. Use the
  join button, or set the stresses afterward.

### Pauses

Only a pause between two cells takes part in these rules.

- A break, `^`, falls on a pause, whatever that costs. With more breaks than pauses, each that's left over is
  a "spare break". Where there's a choice, the closest layout wins.
- A join, `~`, forbids a pause between two words, whatever that costs. They stay two words.
- Breaks and joins are called marks, and so are the full-width ＾ and ～. They part two words as a space does, and
  work in brackets and in older notebooks too. Several between the same two words count as one, which is a break
  if any of them is. One before the first word or after the last counts for nothing.
- In the translation, a copy or a download, a mark becomes a space, or nothing if it touches a dash. A dash is
  a long one, such as — or –, or two hyphens, and never a lone hyphen.
- A stop is any of , ; : . ! ? … or a dash between two words, or a hyphen with a space on each side. The full
  stop of "Mr." is one, and several together, such as "?!", count as one. A stop with no pause and no mark is
  "run over", which is no flaw.
- A cell shows only the marks and stops that count, and so omits a line's last comma.
- A pause between two words is awkward if it has no stop or break, and comes straight after one of these:
  a, an, the, my, your, our, their, its, of, and, or. That's all the grammar that the page knows, so use a join
  to forbid a pause after "his", "in" or "to", or between an adjective and its noun.
- Two pauses can fall at the same place, with an empty phrase between them. They take only one break, and if
  that place is awkward, each counts.

### Ranking

- A clash or an awkward pause costs 1. An extra syllable, a missing one or a spare break costs 2.
- Of layouts or wordings that cost the same, the one that runs over fewer stops wins. Wordings that are still
  tied stay in the order that they were typed.
- A perfect fit can rest on guesses, and then says how many.
- A kept wording stays in the poem, and goes on being refitted, even if the draft no longer makes it.

### Saved work and backups

- A restore adds what's missing, and replaces nothing by itself. It lists each word that you and the backup
  say differently, with both readings, and one click takes the backup's. Closing the list leaves the rest as
  they are, and Undo then takes back each click in turn.
- If saved work can't be read, the page opens the example, warns you, and offers the text as a file, exactly as
  it was saved. Each such text has its own warning, which stays through changes and reloads. Dismissing it
  deletes that text, and Undo doesn't bring it back.
- **Limit:** A restored poem keeps its title, so two may have the same one. It's added at the end of the Poems
  menu, and you can rename it.
- **Limit:** Undo takes back a whole run of typing, which lasts until you leave the field. For less, press Ctrl+Z
  in the field, before you use the button.

### Two tabs

- If another tab changes a poem while you're asked whether to delete it, or a line while you edit its original,
  your answer is refused, and the page says so.
- If another tab corrects, confirms or forgets a word while its editor is open, or a part that the word follows,
  the editor says that it's out of date. Save, Confirm and "Go back to the guess" are then refused, until you
  open it again or the change is undone. A change to anything else doesn't matter.
- Forgetting a word, or taking a backup's reading, is refused too if this tab hasn't yet shown the change.

## The code

`stet prove` proves the claims, `stet test --scripts` runs the tests, which need Chromium, and
`stet release` writes the site to site/dist.

- **site/src/rules** has the rules, with no vars or views. draft.stet lists a line's wordings, scan.stet
  finds their syllables, search.stet fits them, and ranking.stet orders them.
- **site/src** has the state. saving.stet has the notebook and any unreadable work, desk.stet has where you're
  working, edits.stet has every change, history.stet has Undo, and painting.stet has the pointer and the keys.
- **site/src/views** draws the page.
- **The tests** are filed by subject, and site/src/app.tests runs the example above.

The page uses Stet's look, dialogs, menus, tabs, toasts, tooltips, shortcuts, icons, uploads, undo, sortable
and data table. The ranking isn't an extra/data_table, since it has one fixed order and its rows are drawings.
The painted grid isn't that package's `grid`, since its lines differ in length. The two columns aren't
extra/panes, since they scroll with the page and stack on a phone.
