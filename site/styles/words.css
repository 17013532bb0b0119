/* Words with their syllables, and the dialog that corrects one. */
.words { display: flex; flex-wrap: wrap; gap: .25rem }
.word { display: inline-flex; align-items: center; gap: .15rem; width: auto; padding: .1rem .45rem .2rem; border-radius: 6px; background: var(--paper); font: 1rem/1.4 var(--font-verse); overflow-wrap: anywhere }
.word:hover { background: var(--rule) }
.word.confirmed { background: var(--good-wash) }
.word svg { width: .8rem; color: var(--good) }
.sounded-out { font-family: var(--font-verse); font-size: 1rem }
.sounded-out [data-stress=strong] { font-weight: 700 }
.sounded-out [data-stress=either], .syllable[data-stress=either] { font-style: italic }
.aside .link { font-size: inherit }

dialog { background: var(--sheet) }
dialog h2 { font-family: var(--font-verse); overflow-wrap: anywhere }
dialog .hint { margin: -.5rem 0 0; font-size: .87rem }

.backup:has(.differences) { width: 46rem }
.differences { --row-background: var(--sheet); display: grid; grid-template-columns: minmax(0, 1fr); gap: .5rem }
.differences td { white-space: normal; overflow-wrap: anywhere }
.stresses { display: block; color: var(--faint-ink) }

.word-editor { width: 38rem }
.forget { margin-inline-end: auto }

.sounds { display: flex; flex-wrap: wrap; justify-content: center; align-items: start; gap: .75rem .15rem; padding: 1rem .5rem; border-radius: 12px; background: var(--paper); outline: 0 }
.sound { display: grid; gap: 2px }
.join { margin-top: .7rem }

.letters { display: flex; flex-wrap: wrap; justify-content: center; align-items: center; min-height: 3.4rem; margin-bottom: .3rem; padding-inline: .8rem; border-radius: 9px; background: var(--fill); color: var(--on-fill); font: 1.8rem var(--font-verse); transition: background-color .15s }
.cut { position: relative; width: 1rem; height: 3.4rem; margin-inline: -.15rem; color: inherit; cursor: col-resize }
.cut::before { content: ""; position: absolute; inset: .8rem auto .8rem 50%; border-left: 1px dotted; opacity: .45 }
.cut:hover::before { inset-block: .2rem; border-left: 2px solid; opacity: 1 }

.stress { justify-content: start; color: var(--faint-ink) }
.stress[aria-pressed=true] { background: var(--sheet); box-shadow: inset 0 0 0 1.5px var(--strong); color: var(--ink) }
