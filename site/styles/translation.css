/* The translation facing its original, and the list of her words. */
.translation, .glossary { max-width: 56rem; margin: .4rem auto 0; padding: 2rem clamp(.9rem, 4vw, 3rem); border: 1px solid var(--rule); border-radius: 14px; background: var(--sheet); box-shadow: 0 2px 14px #3b2f1412 }
.translation h2, .glossary h2 { margin: 0; font: 1.7rem/1.25 var(--font-verse); overflow-wrap: anywhere }
.translation h2 { text-align: center }
.glossary > .hint { margin-bottom: 1rem }
.glossary { --background: var(--sheet) }

.verses { margin: 1.8rem 0; padding: 0; list-style: none }
.verses > li { margin: 0 }
.facing-original { display: none; margin: 0; color: var(--faint-ink); font: 1.15rem/2rem var(--font-verse); overflow-wrap: anywhere }
.facing .facing-original { display: block }

.verse { padding-bottom: 1.1rem }
.english { display: block; font: 1.35rem/2rem var(--font-verse); text-align: start; white-space: normal; overflow-wrap: anywhere }
.english.unsettled { color: var(--faint-ink) }
.english:hover { color: var(--strong) }
.verse-notes { display: flex; flex-wrap: wrap; align-items: center; justify-content: space-between; gap: .2rem 1rem }
.beads .swatch { width: 1.1rem; height: .55rem; border-radius: 3px }
.beads .pause { width: 4px; height: .55rem; margin-inline: 4px 7px; border-inline-width: 1px }

.translation footer { display: flex; flex-wrap: wrap; align-items: center; gap: .5rem; padding-top: 1rem; border-top: 1px solid var(--rule) }
.translation footer .problem { flex-basis: 100% }
.verse .problem { margin: 0 0 .35rem }
.translation footer .hint { flex: 1 1 16rem; margin: 0 }

@media (min-width: 44rem) {
  .facing > li { display: grid; grid-template-columns: 2fr 3fr }
  .facing-original { padding-inline-end: 1.75rem; text-align: end }
  .facing .verse { padding-inline-start: 1.75rem; border-inline-start: 1px solid var(--rule) }
}

@media print {
  .masthead, .unreadable, .translation footer, .tools, .add-cell, .add-line { display: none }
  .translation { border: 0; box-shadow: none }
  .cell, .swatch { print-color-adjust: exact }
}
