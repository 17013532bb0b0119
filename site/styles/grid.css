/* The poem's lines. */
.lines { display: grid; grid-template-columns: minmax(0, 1fr); gap: 2px; margin: 0; padding: 0; list-style: none }

.line { padding: .35rem .75rem .7rem; border: 1px solid transparent; border-radius: 12px }
.line.selected { border-color: var(--rule); background: var(--sheet); box-shadow: 0 2px 10px #3b2f1414 }

.line-head { display: flex; flex-wrap: wrap; align-items: center; gap: 0 .4rem; margin-bottom: .25rem }
.line-name { display: flex; flex: 1 1 10rem; align-items: center; justify-content: start; gap: .6rem; min-width: 0; min-height: 2rem; text-align: start }
.line-number {
  display: grid; flex: none; place-items: center; width: 1.45rem; height: 1.45rem; border: 1px solid var(--rule); border-radius: 50%;
  color: var(--faint-ink); font-size: .78rem; font-weight: 600;
}
.selected .line-number { border-color: var(--strong); background: var(--strong); color: var(--on-strong) }
.original { overflow: hidden; font-family: var(--font-verse); text-overflow: ellipsis; white-space: nowrap }
.original:empty { display: none }
.balance { flex: none; color: var(--faint-ink) }
