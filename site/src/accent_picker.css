.accent-keys { display: grid; grid-template-columns: repeat(8, 1fr); gap: 2px; margin-bottom: 0.75rem }
.accent-keys button { min-width: 0; padding: 0; font: 1.2rem var(--font-lettering) }
