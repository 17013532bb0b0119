/* A row of cells, wherever it's drawn. */
.phrases { --cell: 3.4rem; display: flex; flex-wrap: wrap; align-items: start; gap: .35rem 0 }
.phrase { display: flex; flex-wrap: wrap; align-items: start; gap: 3px }

.pause { flex: none; box-sizing: border-box; width: 6px; height: 2.9rem; margin-inline: 7px 10px; border-inline: 2px solid var(--faint-ink) }
/* An awkward pause opens up, to say so between its bars. */
.pause.awkward {
  display: grid; place-items: center; width: min-content; padding-inline: 3px; margin-inline: 4px 7px; border-color: var(--flaw);
  color: var(--flaw); font: 600 .62rem/.85rem var(--font-sans); letter-spacing: -.02em; text-align: center;
}

[data-beat=strong] { --fill: var(--strong); --on-fill: var(--on-strong); --mark: currentColor }
[data-beat=weak] { --fill: var(--weak); --on-fill: var(--ink); --mark: transparent }
[data-beat=either] { --fill: var(--either); --on-fill: var(--ink); --mark: linear-gradient(90deg, currentColor 50%, transparent 0) }
[data-beat=optional] { --fill: transparent; --on-fill: var(--ink); --mark: transparent }

.cell {
  position: relative; display: flex; flex: none; flex-direction: column; align-items: stretch; justify-content: start; gap: 2px;
  box-sizing: border-box; width: var(--cell); min-height: 2.9rem; padding: 1.15rem 0 0;
  border: 0; border-radius: 7px; background: var(--fill); color: var(--on-fill);
  font: 1rem/1.5 var(--font-verse); text-align: center; white-space: normal;
  transition: background-color .15s, color .15s, translate .08s;
}

.cell:hover { outline: 2px solid var(--faint-ink); outline-offset: 1px }

.cell.sounding { translate: 0 -5px; outline: 3px solid #d9a521; outline-offset: 1px }

/* Each beat has a mark as well as a color. */
.cell::before {
  content: ""; position: absolute; top: 7px; left: calc(50% - 4.5px); box-sizing: border-box; width: 9px; height: 9px;
  border: 1.5px solid; border-radius: 50%; background: var(--mark); opacity: .8;
}
.cell[data-beat=optional]::before { top: 11px; height: 0; border-width: 1.5px 0 0; border-radius: 0 }
.cell[data-beat=optional]::after { content: ""; position: absolute; inset: 0; border: 1.5px dashed var(--faint-ink); border-radius: inherit; opacity: .6; pointer-events: none }

.syllable { display: block; padding-bottom: 2px; overflow-wrap: anywhere }
.syllable[data-stress=strong] { font-weight: 700 }
.syllable.long { font-size: .78rem; line-height: 1.5rem; letter-spacing: -.03em }
.seam { display: inline-block; font-style: normal }
.guess { text-decoration: underline dotted 1.5px; text-underline-offset: 3px }

.cell.clash, .cell.gap, .cell.spare, .cell:has(.extra) { box-shadow: 0 0 0 2px var(--flaw) }
.cell.gap { background: repeating-linear-gradient(135deg, var(--sheet) 0 4px, var(--flaw-wash) 4px 8px); color: var(--ink) }
.cell.gap .complaint { margin-top: 1.75rem }

.syllable.extra { background: var(--flaw-wash); color: var(--flaw); font-size: .85rem }
.syllable.extra::before { content: "+"; display: inline-block; font-family: var(--font-sans); font-weight: 700 }
.syllable.extra:last-child { border-radius: 0 0 6px 6px }

.complaint {
  margin-top: auto; border-radius: 0 0 5px 5px; background: var(--flaw); color: var(--sheet);
  font: 600 .62rem/1.05rem var(--font-sans); letter-spacing: -.02em; white-space: nowrap; pointer-events: none;
}
.spare-break { padding: 2px .5rem; background: var(--flaw); color: var(--sheet); font: 600 .62rem/.75rem var(--font-sans); pointer-events: none }
.spare-break:last-child { border-radius: 0 0 5px 5px }

.play { color: var(--faint-ink) }
.play svg { width: .9rem; fill: currentColor }

.judgment { display: inline-flex; flex: none; align-items: center; gap: .5rem; max-width: 100% }
.guesses { flex: none; color: var(--faint-ink); font-size: .75rem; text-decoration: underline dotted 1.5px; text-underline-offset: 3px }
.verdict {
  display: inline-flex; align-items: center; gap: .2rem; padding: .1rem .55rem; border-radius: 1rem;
  background: var(--flaw-wash); color: var(--flaw); font-size: .75rem; font-weight: 600;
}
.verdict.perfect { background: var(--good-wash); color: var(--good) }

@media (max-width: 36rem) {
  .phrases { --cell: 3.2rem }
}
