.tiles { --tile: 2.2rem; display: flex; gap: 0.6rem; align-items: start; user-select: none }
.authors, .column { display: grid; grid-auto-rows: var(--tile); gap: 2px }
.authors { flex: none; width: 5.5rem; align-items: center; font-size: 0.8rem; line-height: 1.15; color: var(--muted-foreground) }
.authors span { max-height: 2.3em; overflow: hidden; text-overflow: ellipsis }
.strip { margin: 0 -1px -0.75rem }
/* A run is only split across lines if it's too long for one. */
.run { display: inline-block; vertical-align: top }
.column { display: inline-grid; margin: 0 1px 0.75rem; vertical-align: top }

.tile {
  display: grid;
  place-items: center;
  min-width: 1.7rem;
  border: 1px solid transparent;
  border-radius: 3px;
  background: var(--selected);
  color: var(--primary-text);
  font: 1.35rem/1 var(--font-lettering);
}

/* The heavy edge marks a difference for those who can't tell the colors apart. */
.differs .tile {
  border: 2px solid var(--destructive);
  background: var(--destructive-soft);
  color: var(--destructive);
  font-weight: 700;
}

.differs .missing { border-style: dashed; background: none }
.differs .space::after { content: "␣"; font-weight: 400 }
.differences { padding: 0; list-style: none; font-weight: 500; color: var(--destructive) }
.differences li { margin: 0 }

@media (max-width: 30rem) {
  .tiles { gap: 0.3rem }
  .authors { width: 3.9rem; font-size: 0.72rem }
  .tile { min-width: 1.35rem; font-size: 1.15rem }
}
