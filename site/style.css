@import "stet/look";

/* Returning officer's ink, on ballot paper. */
@palette { color: #5b2a86; gray: warm }

:root {
  --font-heading: "Iowan Old Style", "Palatino Linotype", Charter, Georgia, serif;
  --font-size: 15px;
  --tint: color-mix(in srgb, var(--primary) 9%, var(--card));
}

h1 { font-size: 2rem }
h1, h2, h3, p { overflow-wrap: anywhere }
.card > :is(p, hr, ol, ul) { margin-block: 0 }
.shell > main { max-width: 70rem }

.person { display: inline-flex; align-items: center; gap: .5rem }
.written { white-space: pre-line }
.office { font: 700 1.3rem var(--font-heading) }
.featured { background: var(--tint); border-color: color-mix(in srgb, var(--primary) 30%, var(--card)) }
.featured button:not(.primary, .ghost), .featured .button:not(.primary) { background: var(--card); box-shadow: 0 0 0 1px var(--border) }
.featured .badge { background: var(--card) }
td.address { flex-basis: 100% }
.short-form { max-width: 28rem }

/* What a member is asked to do next, with its buttons at the end. */
.banner { display: flex; flex-wrap: wrap; align-items: center; gap: .75rem }
.banner > div { display: grid; flex: 1 1 18rem; gap: .25rem }
.banner > div > * { margin: 0 }
.banner h2 { font: 700 1.4rem var(--font-heading) }

/* A screen's main column, with a narrower one beside it. On a phone they stack as they're written. */
.with-aside { display: grid; grid-template-columns: minmax(0, 1fr); gap: 1.5rem; align-items: start }
.with-aside > aside { display: grid; grid-template-columns: minmax(0, 1fr); gap: 1rem }
@media (min-width: 56rem) {
  .with-aside { grid-template-columns: minmax(0, 1fr) 21rem }
  .with-aside > aside { order: 1 }
}

/* A position in an order, such as an office's seniority or a voter's choice. */
.place {
  display: inline-grid;
  place-items: center;
  flex: none;
  width: 1.75rem;
  height: 1.75rem;
  border-radius: 6px;
  background: var(--primary);
  color: var(--primary-foreground);
  font: 700 .9rem var(--font-sans);
}

.ranked > li { display: flex; align-items: center; gap: .65rem }
.ranked .name { flex: 1; min-width: 0; overflow-wrap: anywhere }

.sign-in { width: 100%; max-width: 24rem; margin-inline: auto }
.signed-out { visibility: hidden }
.sign-in-again { width: 26rem; border: 0; background: none; box-shadow: none }
.sign-in-again[open] { display: grid; gap: 1rem }
.sign-in-again > .row { order: -1 }
.sign-in-again::backdrop { background: var(--background) }
fieldset[name=code] { display: contents }
