/* The welcome, and the help dialog. */
.welcome { display: flex; grid-column: 1 / -1; align-items: center; gap: .5rem; padding: .15rem .3rem .15rem .9rem; border-radius: 10px; background: var(--weak) }
.welcome ol { display: flex; flex: 1; flex-wrap: wrap; gap: .15rem 2rem; margin: 0; padding: .3rem 0; font-size: .88rem; list-style: inside decimal }
.welcome li { margin: 0; padding: 0 }
.welcome li::marker { color: inherit; font-weight: 700 }

.help { width: 38rem }
.help header { display: flex; align-items: center; justify-content: space-between }
.help h3 { margin: 1.2rem 0 .4rem; color: var(--faint-ink); font: 600 .72rem var(--font-sans); letter-spacing: .08em; text-transform: uppercase }
.help p { margin: .4rem 0 }
.legend { margin: 0; padding: 0; list-style: none }
.legend li { display: flex; align-items: center; gap: .6rem }
.legend .pause { height: 1rem; margin-inline: 5px }
