@import "stet/look";

/* Returning officer's ink, on ballot paper. */
@palette { color: #5b2a86; gray: warm }

:root {
  --font-heading: "Iowan Old Style", "Palatino Linotype", Charter, Georgia, serif;
  --font-size: 15px;
  --tint: color-mix(in srgb, var(--primary) 9%, var(--card));
}

h1 { font-size: 2rem }
h1, h2, h3, p { overflow-wrap: anywhere }
.shell > main { max-width: 70rem }

.person { display: inline-flex; align-items: center; gap: .5rem }
.short-form { max-width: 28rem }

.sign-in { width: 100%; max-width: 24rem; margin-inline: auto }
.signed-out { visibility: hidden }
.sign-in-again { width: 26rem; border: 0; background: none; box-shadow: none }
.sign-in-again[open] { display: grid; gap: 1rem }
.sign-in-again > .row { order: -1 }
.sign-in-again::backdrop { background: var(--background) }
fieldset[name=code] { display: contents }
