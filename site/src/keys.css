.keys { --gap: 0.5rem; margin-bottom: 0.5rem; font-weight: 500 }
.keys button { min-width: 2.75rem; min-height: 2.75rem; font: 1.35rem var(--font-lettering) }
