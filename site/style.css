@import "stet/look";

/* The build works out the page's colors from this one, a river blue. */
@palette { color: #0b6e8a; gray: warm }

:root {
  --font-size: 15px;
  --font-heading: ui-serif, Georgia, "Noto Serif Bengali", serif;
  --river: light-dark(#2f9cc0, #3aa7cc);
  --far-water: light-dark(#c9d3cd, #3a4543);
  --closed: light-dark(#dd5a43, #e2705b);
  --land: light-dark(#f2f4e6, #1b231e);
}

/* A diagram of the river, with what explains it at its side, or above it on a phone. */
.with-map { display: grid; gap: 1.5rem; align-items: start }
@media (min-width: 52rem) { .with-map { grid-template-columns: minmax(0, 5fr) minmax(0, 4fr) } }

.with-map h2 + .list, .waters h2 + .list { margin-block-start: -0.75rem }
main > section { border-block-start: 1px solid var(--border) }

.verdict { font: 600 1.5rem/1.25 var(--font-heading) }
.day-picker { --gap: 0.375rem; flex-wrap: nowrap }
.day-picker input { width: auto }
.record li { align-items: start }
.record del { color: var(--muted-foreground) }
.closure, .lines { display: grid; gap: 0.125rem }
.field-pair { display: grid; grid-template-columns: repeat(auto-fit, minmax(9.5rem, 1fr)); gap: 0.75rem }
dialog.roomy { width: min(58rem, 100%); max-width: calc(100vw - 2rem) }
.ticks { display: grid; grid-template-columns: repeat(auto-fill, minmax(8.5rem, 1fr)); gap: 0.5rem 0.25rem }
.permits small, .record small { white-space: normal }
.stranded { --gap: 0.375rem }
.tiles { display: grid; grid-template-columns: repeat(auto-fill, minmax(min(18rem, 100%), 1fr)); gap: 1rem }
.tile { color: inherit; text-decoration: none }
.tile:hover { border-color: var(--primary) }
.figure { font: 600 2rem/1.1 var(--font-heading) }
.stage { display: flex; flex-wrap: wrap; gap: 0.5rem 1rem; align-items: center }
.stage p { flex: 1 1 14rem; max-width: none }
.stage progress { flex: 1 1 14rem }
.over { margin-inline-end: 0.5rem }
.undo { margin-inline-start: 0.5rem }

/* Rice is handed over from a phone, with one thumb. */
@media (width < 48rem) {
  .advance, .collect, .advance-form :is(button, input) { min-height: 44px; font-size: 1.0667rem }
  .advance, .collect { width: 100% }
  td > button.link { min-width: 44px; justify-content: start }
}

/* On a phone that's held sideways, the last column's button has to stay in view. */
@media (48rem < width < 64rem) {
  .shares :is(th, td) { padding-inline: 0.375rem }
  .shares :is(th, th *, td) { white-space: normal }
  .shares th { height: 3.25rem }
}

/* On a tablet, an officer's six links only fit in the top bar with each icon above its word. */
@media (48rem < width < 64rem) {
  .shell > header > .crowded a { flex-direction: column; justify-content: center; gap: 0.125rem }
  .shell > header > .crowded a { height: auto; padding: 0.25rem 0.5rem; font-size: 0.8rem; line-height: 1.25 }
}

.stats { margin-block-end: 1rem }
.outline { max-height: 24rem }

.sign-in { width: 100%; max-width: 24rem; margin-inline: auto }
.signed-out { visibility: hidden }
.sign-in-again { width: 26rem; border: 0; background: none; box-shadow: none }
.sign-in-again[open] { display: grid; gap: 1rem }
.sign-in-again > .row { order: -1 }
.sign-in-again::backdrop { background: var(--background) }
fieldset[name=code] { display: contents }

/* The headings are set tight, which would break up joined Bangla letters. */
:is(h1, h2, h3, .brand):lang(bn) { letter-spacing: normal }
