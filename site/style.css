@import "stet/look";

/* Delft blue on a warm white glaze. */
@palette { color: #1f4494; gray: warm }

:root {
  --font-lettering: "Iowan Old Style", "Palatino Linotype", Palatino, Georgia, "Liberation Serif", serif;
  --font-heading: var(--font-lettering);
}

.brand { font-family: var(--font-lettering); font-size: 1.2rem; color: var(--primary-text) }
.brand img { width: 1.75rem; height: 1.75rem }
@media print { .shell > header { display: none } }
.search { max-width: 20rem }
/* This is wide enough for the box to say what it searches. */
.plate-search { display: grid; max-width: 24rem }
.hint { display: block; margin-top: 0.3rem; color: var(--muted-foreground) }
.pair { display: grid; gap: 1rem; grid-template-columns: repeat(auto-fit, minmax(14rem, 1fr)); align-items: start }

.sign-in { width: 100%; max-width: 24rem; margin-inline: auto }
.signed-out { visibility: hidden }
.sign-in-again { width: 26rem; border: 0; background: none; box-shadow: none }
.sign-in-again[open] { display: grid; gap: 1rem }
.sign-in-again > .row { order: -1 }
.sign-in-again::backdrop { background: var(--background) }

/* A plate's screens have the work on one side, and its picture on the other. */
.bench { display: grid; gap: 2rem 3rem; align-items: start; grid-template-columns: minmax(0, 1fr) }
.bench > figure { width: 100%; max-width: 26rem; margin: 0 auto }
.bench > form { max-width: none }
.bench figcaption { margin-top: 1.5rem; text-align: center; font-size: 0.85rem; color: var(--muted-foreground) }
@media (min-width: 56rem) {
  .bench { grid-template-columns: minmax(0, 3fr) minmax(0, 2fr) }
  .bench > figure { position: sticky; top: 5rem }
}
.next-step { display: grid; gap: 0.25rem; scroll-margin-top: 5rem }

.lines { display: grid; margin: 0; padding: 0; list-style: none }
.line { display: grid; grid-template-columns: minmax(0, 1fr); gap: 0.5rem; margin: 0; padding-block: 1.1rem }
.line:first-child { padding-top: 0 }
.line:last-child { padding-bottom: 0 }
.line + .line { border-top: 1px solid var(--border) }
.line p, .spellers p, .next-step p { margin: 0 }
.line h3 { font: 600 0.95rem var(--font-sans); overflow-wrap: anywhere }
.choosing { margin-top: 1.1rem; padding-top: 1.1rem; border-top: 1px solid var(--border) }
.lettering { font: 1.6rem/1.25 var(--font-lettering); color: var(--primary-text); white-space: pre-wrap; overflow-wrap: anywhere }
.doubted .lettering { color: var(--muted-foreground) }
.objection { display: grid; grid-template-columns: minmax(0, 1fr); gap: 0.25rem }
/* A pile of accents in a name could otherwise cover the heading. */
.objection p { overflow: clip; overflow-wrap: anywhere }
.sealed { padding: 0.6rem 0.9rem; border: 1px dashed var(--input); border-radius: var(--radius) }
.sealed small { display: flex; align-items: center; gap: 0.35rem; color: var(--muted-foreground) }
.answer { gap: 0.1rem }
.answer input:not([type=checkbox]) { height: 2.9rem; font: 1.35rem var(--font-lettering) }
.number-boxes { display: flex; align-items: end; gap: 0.6rem }
.number-boxes label { font-weight: 400 }
.number-boxes [inputmode] { width: 4.5rem }
.number-boxes .long { width: 6.5rem }
.number-boxes .half { margin-bottom: 0.75rem }

.requests { display: grid; gap: 1rem; grid-template-columns: repeat(auto-fill, minmax(min(100%, 28rem), 1fr)); padding: 0; list-style: none }
.requests > li { position: relative; display: grid; grid-template-columns: minmax(6rem, 1fr) 2fr; gap: 1.25rem; align-items: center; margin: 0 }
.requests > li:hover { border-color: var(--primary) }
.requests .stack { --gap: 0.5rem }
.requests a { color: inherit; text-decoration: none }
.requests a::after { content: ""; position: absolute; inset: 0 }

.spellers { align-items: stretch }
.spellers .card { display: flex; align-items: start; gap: 0.75rem; padding: 1rem }
.spellers .card > div { display: grid; flex: 1; gap: 0.2rem; min-width: 0; overflow-wrap: anywhere }
.spellers .row { margin-top: 0.4rem }
.spellers h2 { font: 600 1rem var(--font-sans) }
