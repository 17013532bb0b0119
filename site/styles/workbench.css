/* The line that's being worked on. */
.workbench { min-width: 0; margin-top: .4rem; padding: .8rem 1.2rem 1.1rem; border: 1px solid var(--rule); border-radius: 14px; background: var(--sheet); box-shadow: 0 2px 14px #3b2f1412 }

.workbench-head { display: flex; align-items: center; gap: .75rem; margin-bottom: .5rem }
.workbench-head h2 { flex: none; margin: 0; font-size: 1.25rem }
.workbench-head .original { display: block; flex: 0 1 auto; width: auto; min-width: 0; color: var(--faint-ink) }
.workbench-head .original:hover { color: var(--ink); text-decoration: underline }
.head-buttons { display: flex; flex: none; align-items: center; margin-inline-start: auto }

.draft { display: block; width: 100%; min-height: 3rem; padding: .55rem .75rem; font: 1.1rem/1.5 var(--font-verse); resize: none }

.hint, .problem { margin: .35rem 0 0; font-size: .82rem }
.hint { color: var(--faint-ink) }
.hint code { padding: 0 .2em; font: inherit; color: var(--ink); white-space: nowrap }
.problem { color: var(--flaw); font-weight: 600 }
.blank { margin: 1.2rem 0 0; padding: 2.5rem 2rem; border: 1.5px dashed var(--rule); border-radius: 12px; color: var(--faint-ink); text-align: center }

.part { margin-top: 1rem }
.part > header { display: flex; flex-wrap: wrap; align-items: center; justify-content: space-between; gap: .2rem .75rem; margin-bottom: .35rem }
.part > footer { display: flex; align-items: center; justify-content: space-between; gap: 1rem; margin-top: .5rem }
.part > footer button { flex: none }
.part h3 { margin: 0; color: var(--faint-ink); font: 600 .72rem var(--font-sans); letter-spacing: .08em; text-transform: uppercase }
.tally, .aside { margin: 0; color: var(--faint-ink); font-size: .82rem }

.part h3 + .aside:not(:last-child) { margin-inline-end: auto }

.choices { display: flex; flex-wrap: wrap; gap: .35rem .5rem; margin-bottom: .6rem }
.slot { display: flex; flex-wrap: wrap; overflow: hidden; border: 1px solid var(--rule); border-radius: 1rem }
.choice { display: inline-flex; align-items: center; gap: .25rem; width: auto; padding: .2rem .55rem; border-radius: 0; font: .95rem/1.4 var(--font-verse); outline-offset: -2px }
.choice + .choice { border-inline-start: 1px solid var(--rule) }
.choice:hover { background: var(--paper) }
.choice svg { width: .8rem; color: var(--good); stroke-width: 3 }
.choice small { color: var(--flaw); font: 700 .7rem var(--font-sans) }
.choice[aria-pressed=true] { background: var(--strong); color: var(--on-strong) }
.choice[aria-pressed=true] :is(svg, small) { color: inherit }

.candidates { margin: 0; padding: 0; list-style: none }
.candidates > li { margin: 0; border-top: 1px solid var(--rule) }
.candidate { margin-inline: -.6rem; padding: .35rem .6rem .7rem; border-radius: 10px }
.candidate.kept { background: var(--paper) }
.candidate-head { display: flex; flex-wrap: wrap; align-items: center; gap: 0 .3rem; margin-bottom: .3rem }
.wording { flex: 1 1 14rem; min-width: 0; margin: 0; font: 1.05rem/1.4 var(--font-verse); overflow-wrap: anywhere }
.candidate-buttons { display: flex; align-items: center; gap: .15rem; margin-inline-start: auto }

.keep[aria-pressed=true] { border-color: var(--strong); background: var(--strong); color: var(--on-strong) }
.keep[aria-pressed=true] svg, .kept-mark svg { fill: currentColor }
.kept-mark { display: flex; color: var(--strong) }

/* Beside a long poem, the workbench stays in view and scrolls by itself. */
@media (min-width: 64.01rem) {
  .workbench { position: sticky; top: .5rem; overflow-y: auto; max-height: calc(100dvh - 1rem) }
}

@media (max-width: 36rem) {
  .workbench { padding-inline: .7rem }
}
