/* The masthead, and the columns under it. */
html, body { background: var(--paper); color: var(--ink) }

.app { max-width: 92rem; margin-inline: auto; padding: 0 1.5rem 3rem }

.masthead { display: flex; flex-wrap: wrap; align-items: center; gap: .5rem 1.5rem; padding-block: .9rem }
.masthead h1 { display: flex; align-items: center; gap: .6rem; margin: 0; font-size: 1.4rem; white-space: nowrap }

.logo { display: flex; align-items: end; gap: 2px }
.logo i { width: 7px; height: 20px; border-radius: 2px; background: var(--strong) }
.logo i:nth-child(2) { height: 11px; background: #8fb5a2 }
.logo i:nth-child(3) { height: 16px; margin-left: 4px; background: #d9b24f }

.unreadable { display: flex; flex-wrap: wrap; align-items: center; gap: .5rem 1rem; margin-bottom: .5rem }
.unreadable p { flex: 1 1 24rem; margin: 0 }

.desk { display: grid; grid-template-columns: repeat(2, minmax(0, 1fr)); align-items: start; gap: .4rem 1.5rem }

@media (max-width: 64rem) {
  .desk { grid-template-columns: minmax(0, 1fr) }
}

@media (max-width: 36rem) {
  .app { padding-inline: .6rem }
}

.masthead-buttons { display: flex; align-items: center; gap: .15rem; margin-inline-start: auto }

.poem-picker { display: flex; flex: 1 1 16rem; align-items: center; gap: .4rem; min-width: 0 }
.poem-picker > button { flex: none; gap: .2rem }
.title { flex: 1; width: 100%; min-width: 0; border-color: transparent; background: none; box-shadow: none; font: italic 1.1rem var(--font-verse); text-overflow: ellipsis }
.title:hover { border-color: var(--rule) }
.source { min-height: 8rem }
dialog [role=status]:empty { display: none }

[role=tabpanel] { margin: 0; padding: 0; outline: 0 }
.screens { flex: none; margin: 0 }

@media (max-width: 44rem) {
  .masthead { gap: .3rem .5rem; padding-block: .5rem }
  .masthead h1 { font-size: 1.15rem }
  .poem-picker, .screens { flex-basis: 100%; order: 1 }
}
