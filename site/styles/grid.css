/* The poem's lines. */
.lines { display: grid; grid-template-columns: minmax(0, 1fr); gap: 2px; margin: 0; padding: 0; list-style: none }

.lines > li { gap: 0; padding: .25rem .7rem .6rem .1rem; border: 1px solid transparent; border-radius: 12px; background: var(--paper) }
.lines > li:has(.selected) { border-color: var(--rule); background: var(--sheet); box-shadow: 0 2px 10px #3b2f1414 }
.lines > li > :not(button) { flex: 1; min-width: 0 }

/* This is the handle that a line is dragged by. */
.lines > li > button { width: 1.5rem; min-width: 0; padding-inline: 6px; opacity: .45 }
.lines > li:hover > button, .lines > li > button:focus-visible { opacity: 1 }

.line-head { display: flex; flex-wrap: wrap; align-items: center; gap: 0 .4rem; margin-bottom: .25rem }
.line-name { display: flex; flex: 1 1 8rem; align-items: center; justify-content: start; gap: .6rem; min-width: 0; min-height: 2rem; text-align: start }
.line-number {
  display: grid; flex: none; place-items: center; width: 1.45rem; height: 1.45rem; border: 1px solid var(--rule); border-radius: 50%;
  color: var(--faint-ink); font-size: .78rem; font-weight: 600;
}
.selected .line-number { border-color: var(--strong); background: var(--strong); color: var(--on-strong) }
.original { overflow: hidden; font-family: var(--font-verse); text-overflow: ellipsis; white-space: nowrap }
.original:empty { display: none }
.balance { flex: none; color: var(--faint-ink) }

.line .cell { user-select: none }
.add-cell { margin-inline-end: -.4rem; color: var(--faint-ink) }

/* The tools stay in reach above a long poem. */
.tools { position: sticky; top: 0; z-index: 2; padding: .4rem 0 .35rem; background: var(--paper) }
.tool-row { display: flex; flex-wrap: wrap; gap: .25rem }
.tool { flex: 1; gap: .35rem; padding-inline: .45rem; border-color: var(--rule); background: var(--sheet); color: var(--ink); font-size: .85rem }
.tool[aria-pressed=true] { border-color: var(--strong); box-shadow: inset 0 0 0 1.5px var(--strong); font-weight: 600 }
.tool .pause { height: 1rem; margin: 0 .15rem }
.swatch { flex: none; box-sizing: border-box; width: 1rem; height: 1rem; border: 1px solid #0003; border-radius: 4px; background: var(--fill) }
.swatch[data-beat=optional] { border: 1.5px dashed var(--faint-ink) }
.tool-hint { margin: .35rem .2rem 0; color: var(--faint-ink); font-size: .82rem }

@media (max-width: 36rem) {
  .tool-row { flex-wrap: nowrap; gap: .15rem }
  .tool { flex-direction: column; gap: .1rem; min-width: 0; height: auto; padding: .35rem 0; font-size: .68rem }
  .lines > li { padding-inline: 0 .3rem }
  .line-head > :is(.judgment, .badge) { flex-basis: 100%; order: 1; margin-bottom: .15rem }
}

.add-line { margin-top: .4rem }
