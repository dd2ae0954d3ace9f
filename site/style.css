@import "stet/look";

/* The crimson of lac-dyed silk. */
@palette { color: #9b1b3c; gray: warm }

:root {
  --font-heading: "Iowan Old Style", "Palatino Linotype", Palatino, "Book Antiqua", Georgia, serif;
  --zari: #d9a93f;
}

/* The top bar is edged like a sari. */
.shell > header { border-top: 4px solid var(--primary); box-shadow: inset 0 2px var(--zari) }
.brand { font-family: var(--font-heading) }
.own-name { max-width: 10rem; overflow: hidden; text-overflow: ellipsis; white-space: nowrap }
.short-form { max-width: 26rem }

.sign-in { width: 100%; max-width: 24rem; margin-inline: auto }
.signed-out { visibility: hidden }
.sign-in-again { width: 26rem; border: 0; background: none; box-shadow: none }
.sign-in-again[open] { display: grid; gap: 1rem }
.sign-in-again > .row { order: -1 }
.sign-in-again::backdrop { background: var(--background) }
fieldset[name=code] { display: contents }
