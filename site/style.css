@import "stet/look";

/* Delft blue on a warm white glaze. */
@palette { color: #1f4494; gray: warm }

:root {
  --font-lettering: "Iowan Old Style", "Palatino Linotype", Palatino, Georgia, "Liberation Serif", serif;
  --font-heading: var(--font-lettering);
}

.brand { font-family: var(--font-lettering); font-size: 1.2rem; color: var(--primary-text) }
.brand img { width: 1.75rem; height: 1.75rem }
.hint { display: block; margin-top: 0.3rem; color: var(--muted-foreground) }
.pair { display: grid; gap: 1rem; grid-template-columns: repeat(auto-fit, minmax(14rem, 1fr)); align-items: start }

.sign-in { width: 100%; max-width: 24rem; margin-inline: auto }
.signed-out { visibility: hidden }
.sign-in-again { width: 26rem; border: 0; background: none; box-shadow: none }
.sign-in-again[open] { display: grid; gap: 1rem }
.sign-in-again > .row { order: -1 }
.sign-in-again::backdrop { background: var(--background) }
fieldset[name=code] { display: contents }
