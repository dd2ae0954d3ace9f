@import "stet/look";

/* The crimson of lac-dyed silk. */
@palette { color: #9b1b3c; gray: warm }

:root {
  --font-heading: "Iowan Old Style", "Palatino Linotype", Palatino, "Book Antiqua", Georgia, serif;
  --font-size: 15px;
  --zari: #d9a93f;
}

/* The top bar is edged like a sari. */
.shell > header { border-top: 4px solid var(--primary); box-shadow: inset 0 2px var(--zari) }
.brand { font-family: var(--font-heading) }
.own-name { max-width: 10rem; overflow: hidden; text-overflow: ellipsis; white-space: nowrap }
.short-form { max-width: 26rem }
.field-pair { display: grid; grid-template-columns: 1fr 1fr; gap: 1rem; align-items: start }

/* A swatch, with a feature's name beside it. */
.feature { display: flex; align-items: center; gap: 0.75rem }
.feature > :last-child { flex: 1; min-width: 0; overflow-wrap: anywhere }
.feature small { display: block; color: var(--muted-foreground); font-weight: normal }
.feature.retired > svg { filter: grayscale(1); opacity: 0.5 }

.sign-in { width: 100%; max-width: 24rem; margin-inline: auto }
.signed-out { visibility: hidden }
.sign-in-again { width: 26rem; border: 0; background: none; box-shadow: none }
.sign-in-again[open] { display: grid; gap: 1rem }
.sign-in-again > .row { order: -1 }
.sign-in-again::backdrop { background: var(--background) }
fieldset[name=code] { display: contents }
