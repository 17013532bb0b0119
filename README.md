# Verse Rhythm Grid

A page for translating verse, made with Korean in mind. You paint the rhythm that each line should
have, and the page sifts your alternative wordings by how well they fit it. It runs in the browser,
with no server, and saves your work there.

It's written in Stet, whose pages are experimental. It has been tried only in Chromium.

    stet run --watch    # serves it at http://127.0.0.1:8080, and needs Node 22.15 or later
    stet test           # the page tests need Chromium
    stet prove
    stet release        # writes the site to site/dist

## Using it

1. **Paint** each line's cells as strong, weak, either or optional, and mark its pauses. If you
   begin a poem from its Korean, the cells and pauses are traced for you.
2. **Type** the English with alternatives: `the [bright / full] moon [is / ] rising`. A new row is
   another wording of the whole line.
3. **Correct** the page's guesses. Click a word to cut or join its syllables and set their stress.
4. **Choose.** Every combination is ranked, with each clash, extra syllable and missing syllable in
   its cell. Hold an alternative to sift the list, hear a wording on the drum, and keep one.

**Translation** sets the result beside the original, to copy or download. **Your words** lists your
corrections, and the **Poems** menu makes a backup. The first visit opens a sijo by Hwang Jini.

## The rules it keeps

These are proved for every rhythm, list of words and set of corrections, whenever the code returns.

| Rule | What's proved | Where, in site/src/rules |
|-|-|-|
| A pause never falls inside a word. | In every ranked fit, each syllable is in just one cell, in order, and what's said before a pause ends a word. | fit, scan, ranking |
| Your corrections override the guess. | A corrected word is fitted with just your syllables and stresses. Correcting or forgetting one word leaves the others alone, and confirming guesses or restoring a backup never replaces a correction. | lexicon, scan, notebook |
| Unconfirmed guesses stay marked. | A fitted syllable is flagged as a guess exactly when you haven't corrected or confirmed its word. Confirming some words takes the flag off no others. | lexicon, scan |
| A perfect fit matches everything. | The verdict is "perfect" exactly when each required cell holds one syllable that suits it, and each optional cell one or none. A cell is given a flaw exactly when it isn't matched. | fit, tiles |
| The ranking is fair. | Each wording that it's given is listed once, in a layout that no other beats, and the cheapest come first. | search, ranking |

These are only tested:

- finding the words in what you type, and spelling out the combinations;
- what each flaw costs, how many of each a verdict reports, and how ties are settled;
- holding alternatives, painting, tracing, undo, saving, and the poems in a backup;
- all that's drawn, including the dotted line that marks a guess and the words "Perfect fit".

The guesses come from spelling rules and a short word list. They're tested on common words, and are
often wrong on others, such as "asunder". The drum's timing is tested, but nobody has listened to it.

## What the brief left open

- A clash counts 1 against a wording, and an extra or a missing syllable counts 2. Ties stay in the
  order that they were typed.
- A syllable can be set to go either way, and then suits any cell. Many small words, such as "you"
  and "in", are guessed to.
- A correction belongs to a spelling, in any case and in all your poems. So "record" has one
  pronunciation at a time.
- A perfect fit can rest on guesses, and then says how many.
- "Jade-green", "o'er", "will-o'-the-wisp" and "10,000" are each one word, so no pause can part them.
- A kept wording stays in the poem, and goes on being refitted, even if the draft no longer makes it.
- A line has up to 32 cells, and a draft up to 2,000 wordings of 160 letters. A larger draft is
  refused with a reason, and never ranked in part.
- A device with no Korean font is shown the original in Latin letters.

## The code

site/src/rules has the rules, with no vars or views. desk.stet has the saved state and undo,
painting.stet the pointer and the keys, and site/src/views draws the page.

It uses Stet's look, dialogs, menus, tabs, toasts, tooltips, shortcuts, icons, uploads, undo, sortable
and data table. Three parts that might have fitted were left. The ranking isn't an extra/data_table,
since it has one fixed order and its rows are drawings. The painted grid isn't that package's `grid`,
since each line has its own number of cells. The two columns aren't extra/panes, since they scroll
with the page and stack on a phone.
