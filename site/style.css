@import "stet/look";

@palette { color: #2f6b45; gray: warm }

:root {
  --font-size: 17px;
  --font-heading: "Iowan Old Style", "Palatino Linotype", Palatino, Charter, Georgia, serif;
  --radius: 0.7rem;
  --water: #4a9fd4;
  --water-deep: #236a9b;
  --paper: light-dark(#f8f4ea, #161714);
}

body { background: var(--paper) }
h1 { font-size: 2rem }
h2 { font: 600 1.3rem / 1.25 var(--font-heading) }
h2:has(> svg) { display: flex; align-items: center; gap: 0.5rem }
h2 > svg { color: var(--primary-text) }
h2 > svg.warning { color: var(--warning-mark) }
h1, hgroup, .about, .note, .list li > div, .pot-card h2 { overflow-wrap: anywhere }
.brand { min-width: 0; max-width: 16rem }
.brand span { overflow: hidden; text-overflow: ellipsis; white-space: nowrap }
.list:empty, .pot-rows:empty { display: none }
.field { display: grid; gap: 0.25rem; align-content: start }

/* Every control is large enough for an unsteady hand, or a phone that's mounted on a chair. */
button, .button, select, input:not([type=checkbox], [type=radio]) { min-height: 2.9rem }

.flow > header :is(button, .button):not(.primary, [aria-pressed=true]) {
  border: 1px solid var(--border);
  background: var(--card);
}

button[aria-pressed=true]:not(.plain) {
  border: 1px solid var(--primary);
  box-shadow: inset 0 0 0 1px var(--primary);
  background: var(--selected);
}

/* A list, with a panel beside it when there's room. */
.today, .with-aside {
  display: grid;
  grid-template-columns: minmax(0, 1fr);
  align-items: start;
  gap: 1.2rem;
}

@media (min-width: 58rem) {
  .today, .with-aside { grid-template-columns: minmax(0, 1fr) 22rem }
  .today { grid-template-rows: auto auto 1fr }
  .today > * { grid-column: 2 }
  .today > .today-main { grid-area: 1 / 1 / span 3 }
}

/* Pots */
.pot-rows { display: grid; gap: 0.7rem; padding: 0; list-style: none }

.pot-row {
  display: flex;
  flex-wrap: wrap;
  align-items: center;
  gap: 0.6rem 0.9rem;
  padding: 0.8rem 1rem;
}

.pot-row .about { display: grid; flex: 1 1 11rem; justify-items: start; gap: 0.15rem; min-width: 0 }
.pot-row p, .pot-card > * { margin: 0 }
.pot-row .row { --gap: 0.1rem 0.9rem; font-size: 0.92rem }

.pot-row .name, .pot-card h2 a {
  font: 600 1.25rem / 1.25 var(--font-heading);
  color: inherit;
  text-decoration: none;
}

.pot-row .name:hover { text-decoration: underline }
.tick { min-width: 9.5rem; min-height: 3.4rem }
.note { font-size: 0.92rem; font-style: italic; color: var(--muted-foreground) }
.pot-line { --drawing-size: 2.8rem }
.pot-line a { color: inherit; font-weight: 500 }

.pot-grid {
  display: grid;
  grid-template-columns: repeat(auto-fill, minmax(9.5rem, 1fr));
  gap: 0.8rem;
  padding: 0;
  list-style: none;
}

.pot-card {
  --drawing-size: 7rem;
  position: relative;
  display: flex;
  flex-direction: column;
  align-items: center;
  gap: 0.3rem;
  padding: 1rem 0.6rem;
  text-align: center;
}

.pot-card:hover { border-color: var(--primary) }
.pot-card h2 a::after { content: ""; position: absolute; inset: 0 }
.pot-card .facts { font-size: 0.85rem; color: var(--muted-foreground) }
.pot-card .row { --gap: 0.3rem; justify-content: center }

.pot-summary { --drawing-size: 11rem; align-items: center; text-align: center }
.pot-summary .moisture { font-size: 1.2rem }
.pot-summary > button { align-self: center; min-width: 9.5rem }
.pot-summary .stats { width: 100% }
.record-fields { --column-width: 10rem }

.all-done {
  display: grid;
  justify-items: center;
  gap: 0.6rem;
  padding-block: 2rem;
  text-align: center;
  --drawing-size: 7rem;
}

.diary { --row-background: var(--card) }
.all-done > * { margin: 0 }
.done-today { margin-top: 0.8rem }
.patio-link div { display: grid; flex: 1; justify-items: start; gap: 0.3rem; overflow-wrap: anywhere }
.patio-link { flex-wrap: nowrap; color: inherit; text-decoration: none }
.patio-link strong { font: 600 1.25rem var(--font-heading) }

@media (max-width: 40rem) {
  h1 { font-size: 1.6rem }
  .pot-row { --drawing-size: 4.2rem }
  .tick { flex-basis: 100%; min-height: 3rem }

  /* Her first pot's button has to show on a small phone. If a long name or note would push it
     off the screen, it waits above the bar at the bottom. */
  .today { gap: 0.7rem }
  .round > :first-child .tick { position: sticky; bottom: calc(3.7rem + env(safe-area-inset-bottom)) }
}

@media (min-width: 40rem) {
  .pot-grid { grid-template-columns: repeat(auto-fill, minmax(13rem, 1fr)) }
}

@media print {
  body { background: none }
  button, .button { display: none }
  .pot-row { break-inside: avoid }

  .pot-row::after {
    content: "";
    width: 1.6rem;
    height: 1.6rem;
    border: 2px solid;
    border-radius: 0.3rem;
  }

}

/* Signing in */
.sign-in { width: 100%; max-width: 24rem; margin-inline: auto }
.sign-in button { width: 100% }
.signed-out { visibility: hidden }
.sign-in-again { width: 26rem; border: 0; background: none; box-shadow: none }
.sign-in-again[open] { display: grid; gap: 1rem }
.sign-in-again > .row { order: -1 }
.sign-in-again::backdrop { background: var(--background) }
fieldset[name=code] { display: contents }
