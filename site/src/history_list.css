h2 { margin-top: 1rem }
.history { margin: 0 0 0 0.3rem; padding: 0; list-style: none }
.history li { position: relative; margin: 0; padding: 0 0 1.1rem 1.2rem; border-left: 2px solid var(--border); overflow-wrap: anywhere }
.history li:last-child { border-color: transparent }
.history li::before { content: ""; position: absolute; top: 0.35rem; left: -6px; width: 10px; height: 10px; border-radius: 50%; background: var(--primary) }
strong { margin-right: 0.5rem; font-weight: 600 }
.detail { margin: 0.15rem 0 0; max-width: none; color: var(--muted-foreground); white-space: pre-wrap }

/* As a box of its own, a name can't turn the rest of its line around, start another or cover one. */
.person { display: inline-block; max-width: 100%; padding: 0 0.35rem; border: 1px solid var(--border); border-radius: 4px; overflow: clip; font-weight: 400; white-space: normal }
.address { font-weight: 600; color: var(--primary-text) }
