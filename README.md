# Verse Rhythm Grid

A page for translating verse, made with Korean in mind. You paint the rhythm that each line should
have, and the page sifts your alternative wordings by how well they fit it. It runs in the browser,
with no server, and saves your work there.

It's written in Stet, whose pages are experimental. It has been tried only in Chromium.

    stet run --watch    # serves it at http://127.0.0.1:8080, and needs Node 22.15 or later
    stet test --scripts # the page tests and the scripts in test/ need Chromium
    stet prove
    stet release        # writes the site to site/dist

## Using it

1. **Paint** each line's cells as strong, weak, either or optional, and mark its pauses. If you
   begin a poem from its Korean, the cells and pauses are traced for you.
2. **Type** the English with alternatives: `the [bright / full] moon [is / ] rising`. A new row is
   another wording of the whole line. Type `^` where your English breaks, and `~` between two words
   that no pause may part.
3. **Correct** the page's guesses. Click a word to cut or join its syllables and set their stress.
4. **Choose.** Every combination is ranked, with each flaw shown where it falls. Hold an alternative
   to sift the list, hear a wording on the drum, and keep one.

**Translation** sets the result beside the original, to copy or download. **Your words** lists your
corrections, and the **Poems** menu makes a backup. The first visit opens a sijo by Hwang Jini.

## Where the pauses fall

Here a pause is one that's painted between two cells. One after the last cell takes no part.

- **A break,** `^`, falls on a pause, whatever that costs in extra or missing syllables. With more
  breaks than pauses, every pause takes a break of its own. Each break that's left over is a flaw, a
  "spare break", and counts 2. Where there's a choice, the page takes the closest layout.
- **A join,** `~`, forbids a pause between two words, whatever that costs. They stay two words.
- **Both marks** work inside brackets and outside, and part two words as a space does. Several between
  the same two words count as one, which is a break if any of them is. One before the first word or
  after the last counts for nothing. On the Translation screen, and in a copy or a download, a mark
  becomes a space, or nothing if it touches a dash.
- **A stop** is any of , ; : . ! ? … or a dash, between two words. One with no pause and no mark is "run
  over". That's no flaw, but of layouts or wordings that cost the same, the one that runs over fewer wins.
- **An awkward pause** is a flaw, and counts 1. It's a pause between two words that comes straight after
  one of these, with no stop or break there: a, an, the, my, your, our, their, its, of, and, or. That's all
  the grammar that the page knows: it finds no fault with a pause after "his", "in" or "to", or between
  an adjective and its noun. Use a join for those.

## Hyphenated words

A hyphenated word is worked out from its parts, one after another. It's still one word.

- **A part** is all that lies between two hyphens, or between a hyphen and an end of the word. It takes
  the syllables and stress of the word that's spelled just as it is, apart from capitals, if you've
  corrected or confirmed that. Any other part is guessed. So "fire" reaches "fire-lit" and "camp-fire",
  but not "fires", "fire's" or "firelight".
- **An "&" that touches two words,** directly or through a hyphen, is read as "-and-". So "R&B" and
  "black-&-white" are hyphenated words, and are listed as "r-and-b" and "black-and-white". A mark that
  can be inside a word doesn't part it either, as in "rockin'&rollin'". Any other "&" is the word "and".
- **It's no longer a guess** once you've corrected or confirmed every part that's said. Until then the
  whole word is dotted, and counts as one guess.
- **It follows its parts** as they change, and has no row in Your words.
- **A correction to the whole word comes first.** You make one by saving the word in the editor, or by
  confirming it while it's dotted, alone or with "confirm all". That keeps the syllables that you were
  shown, and a backup can bring one too. Forget it, or "Go back to the guess", and the word follows its
  parts again. A correction to the whole never reaches its parts, or a longer word.

## Limits

- **A restore or "confirm all" can fix a hyphenated word as a whole,** without telling you, and it then
  stops following its parts. Forget it in Your words, and it follows them again.
- **A part with an apostrophe or a full stop beside its hyphen stays a guess,** as in "flowerin'-plum",
  "will-o'-the-wisp" and "U.S.-born". Correct the whole word.
- **"O" and "o'" are one spelling,** so they share a correction. Set it to go either way, or write "Oh".
- **Commas outside brackets stay when a phrase is left out.** Put the phrase's own comma inside, as in
  `Cold stream, [so cold, / ] runs on`.
- **"wait.Then" is one word,** as "a.m." is. Put a space after the full stop.
- **Undo takes back a whole run of typing,** which lasts until you leave the field. For less, press
  Ctrl+Z in the field, before you use the button.
- **In the editor's typed field, stresses stay by position,** so deleting a hyphen can move one. Use the
  join button, which keeps it, or set the stresses afterward.
- **A restored poem keeps its title,** so two may have the same one. It's added at the end of the Poems
  menu, and you can rename it.
- **Tracing counts a gloss after a space,** as in "청산 (靑山)", **and skips private-use characters.** Take
  out the space before you trace, and give such a character its cell with the Add tool.

## The rules it keeps

These are proved for every draft, rhythm and set of corrections. They hold of each ranked wording, the
kept one, and the one that stands in the poem. It isn't proved that the page always reaches an answer.

| Rule | What's proved | Where, in site/src/rules |
|-|-|-|
| A pause never falls inside a word, or on a join. | Each syllable is in just one of the line's cells, in order. What's said before a pause ends a word that isn't joined to the next. A row is divided just at its pauses, and leaves out no cell. | juncture, fit, scan, ranking, sifting, rhythm |
| Your breaks take the pauses. | Either every break is on a pause, or every pause between two cells has a break of its own. | juncture, fit, search, taking |
| Your corrections override the guess. | A corrected word is fitted with just your syllables and stresses. Correcting or forgetting a word changes only that word, and hyphenated words that have it as a part. Confirming guesses, restoring a backup, and adding, changing or deleting a poem never replace a correction. | lexicon, scan, sifting, notebook |
| No correction is replaced unseen. | Saving or forgetting a word is refused, and changes nothing, just when its correction isn't the one that you were shown, or that of a part that it follows isn't. That each screen gives what it showed you is only tested, as is Undo. | lexicon |
| A hyphenated word follows its parts. | Unless the whole word has been corrected or confirmed, a part that you've corrected has your syllables, and any other part is guessed. A word with no hyphen has your correction, or else the guess. With no corrections, every word has the guess. | lexicon, scan, sifting |
| Unconfirmed guesses stay marked. | A word is marked as a guess until you've corrected or confirmed it, or every part of it that's said. An unmarked word has only syllables from Your words. A fit is said to have guesses just when it has a marked word. Confirming saves the guesses that you confirm, as they were shown, and no other word. A line lists just the words that are fitted in it. | lexicon, scan, tiles, sifting |
| A restore leaves out no correction in silence. | Each of the backup's corrections is taken in, or else is reported. It's reported just when Your words already has that word, with different syllables or stress. | notebook |
| A perfect fit matches everything. | Every syllable of every word is fitted. The verdict reads "Perfect fit" exactly when each required cell holds one syllable that suits it, each optional cell holds one or none, no break is spare and no pause is awkward. A cell has a clash, an extra or a missing syllable exactly when it isn't matched. A spare break or an awkward pause is placed where it falls. | draft, scan, juncture, fit, tiles |
| Every combination is ranked. | Each way to pick from the brackets is listed, unless it has no words. Those that read, break and join alike are listed once, and nothing else is listed. A draft whose brackets can be read is refused only if it's over a limit, and then none of it is ranked. | draft, sifting |
| The ranking is fair. | Of the layouts that keep the first two rules, none costs less than the one that's shown, or costs the same and runs over fewer stops. The wordings are in that order too. A clash or an awkward pause costs 1, and an extra syllable, a missing one or a spare break costs 2. | search, ranking, tiles |
| What you keep stands. | The wording in the poem is the kept one, or if there's none, one that no other beats. Restoring a backup or adding a poem leaves your poems as they were, and deleting a poem removes no other. | sifting, notebook |

The rest is only tested.

- **Reading what you type.** The proofs start from the words that the page finds, and "word" in the
  table means one of those. So it isn't proved that the page reads your brackets rightly, or finds each
  word, said symbol, mark and stop, or looks a word up by the spelling that you corrected.
  How a wording reads without its marks, and which wordings count as alike, aren't proved either. The
  code is `read_rows`, `spell`, `split_words` and `identity_of`.
- **The guess.** That includes giving each said symbol a syllable, guessing a part alone just as it's
  guessed within its word, and which parts are silent, as the full stop is in "a-.-b".
- **The screens.** That each one asks for the right line and draws the answer is tested:
  site/src/screens.tests reads back the grid, the ranking and the translation after each of 45 mixed
  steps. The compiler does make every screen get its fits from desk.stet, which has your corrections
  (package.stet).
- **What the styles draw,** such as the dotted line under a guess or a red pause. test/marks.mjs compares
  the built page's pixels with and without each one, in light and dark, and with forced colors. It can't
  tell whether one is easy to see. test/contrast.mjs checks that the four beats differ with forced colors,
  and that each brush has its cell's shape. Those colors were emulated, and not tried on Windows.
- **Which cells are painted.** test/painting.mjs clicks and drags a real mouse at five window sizes, and
  expects just the cells that the browser finds under its path.
- **The controls and your saved work:** the word editor, the Keep button, holding alternatives, the tools,
  tracing, undo, saving, keeping unreadable work, working in two tabs, which poems a backup adds, and
  showing and taking the readings that a restore reports.
- **The exact counts** of guesses and of each kind of flaw, and the ties that stops don't settle.

Two rules are checked at run time, whenever a value is made or loaded: a rhythm has 1 to 32 cells,
and a correction has at least one syllable.

The guesses come from spelling rules and a short word list. They're tested on common words, and are
often wrong on others, such as "asunder". The drum's timing is tested, but nobody has listened to it.

## Rules that the brief left open

- A click paints just the cell that you pressed. A drag paints the cells of that line that it passes over,
  so going down a wrapped line leaves the rest of each row alone. The line is selected when you let go.
- A clash counts 1 against a wording, and an extra or a missing syllable counts 2. Ties that the stops
  don't settle stay in the order that they were typed.
- Wordings that read alike are ranked separately if they break or join differently. Otherwise they're one
  wording, shown as it was first typed, so `the^sea` and `the ^ sea` are listed once and kept together.
- Several stops between the same two words, such as "?!", count as one. The full stop of "Mr." is a stop.
- A dash is a long one, such as — or –, or two hyphens. A hyphen with a space on each side is a stop too,
  but a mark that touches a lone hyphen becomes a space.
- Two pauses can fall at the same place, with an empty phrase between them. They take only one break, and
  if that place is awkward, each counts.
- A cell shows only the marks and stops that count, so not the comma that ends a line.
- A ^ or ~ in an older notebook, which was silent then, is now a mark.
- The full-width ＾ and ～ are marks too, and an "&" of its own counts as "and" before a pause.
- A syllable can be set to go either way, and then suits any cell. Many small words, such as "you"
  and "in", are guessed to.
- A spelling has one pronunciation, in capitals or small letters, and in all your poems.
- In Your words, "The page's guess" is what it would say with none of your corrections.
- A restore replaces nothing by itself. It lists each word that you and the backup say differently, with
  both readings, and one click takes the backup's. Closing the list leaves the rest as they are, and
  Undo then takes back each click in turn.
- A perfect fit can rest on guesses, and then says how many.
- "Jade-green", "o'er", "will-o'-the-wisp" and "10,000" are each one word, so no pause can part them.
  So is "(un)seen", which is said as "unseen". A round bracket alone never parts two words.
- A fraction, as one sign or with a fraction slash (⁄), is one word with the digits that touch it. It's
  spelled as you typed it, so "1½", "½" and "1⁄2" are corrected apart, and "11" reaches none of them. Its
  guess is just a syllable for each character. Any other single sign, such as "℅", is never parted either.
- The symbols % ° + = @ # and the currency signs are said, "&" is said as "and", and other symbols
  are silent. A said symbol belongs to the word that it touches, so "9%" and "$5" are each one word,
  and a correction to "9" doesn't reach "9%". Alone, it's a word of its own. "%" is guessed as
  "per-cent" and each of the others as one syllable, which you can correct like any guess.
- A space between a square bracket and the text inside it counts as if it were typed just outside that
  bracket, for every alternative, so `the moon[ is / ] rising` gives "the moon is rising". A space beside
  a slash, or in brackets that hold nothing else, counts for nothing, so `[un / ]seen` builds one word.
- In a wording, ". . ." becomes "...", and a wide gap one space.
- A kept wording stays in the poem, and goes on being refitted, even if the draft no longer makes it.
- A line has up to 32 cells, and a draft up to 2,000 wordings of 160 letters. A larger draft is
  refused with a reason, and never ranked in part. Combinations that read alike each count, and
  spaces, marks and punctuation count as letters.
- A line whose draft is refused is blank in a copy or a download, unless you've kept a wording for it.
- If another tab changes a poem while you're asked whether to delete it, or a line while you edit its
  original, your answer is refused, and the page says so.
- If another tab corrects, confirms or forgets a word while its editor is open, or a part that the word
  follows, the editor says that it's out of date. Save, Confirm and "Go back to the guess" are then
  refused, until you open it again or the change is undone. A change to anything else doesn't matter.
  Forgetting a word, or taking a backup's reading, is refused too if this tab hasn't yet shown the change.
- If saved work can't be read, the page opens the example, warns you, and offers the text as a file,
  exactly as it was saved. The warning stays through changes and reloads, and each such text has its
  own. Dismissing it deletes that text, and Undo doesn't bring it back.
- Tracing gives a cell to each block of Hangul and each Chinese character, apart from a gloss such as
  the one in "청산(靑山)". Digits and Latin letters get none.
- In a high-contrast theme, a strong cell is full, an either cell half full, a weak one empty and an
  optional one dashed, and so are their brushes.
- A device with no Korean font is shown the original in Latin letters.

## The code

site/src/rules has the rules, with no vars or views. desk.stet has the saved state, undo and any
unreadable work, painting.stet the pointer and the keys, and site/src/views draws the page.

It uses Stet's look, dialogs, menus, tabs, toasts, tooltips, shortcuts, icons, uploads, undo, sortable
and data table. Three parts that might have fitted were left. The ranking isn't an extra/data_table,
since it has one fixed order and its rows are drawings. The painted grid isn't that package's `grid`,
since each line has its own number of cells. The two columns aren't extra/panes, since they scroll
with the page and stack on a phone.
