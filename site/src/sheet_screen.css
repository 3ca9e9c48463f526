.letters { font: 2.75rem/1.3 var(--font-lettering); letter-spacing: 0.05em; color: var(--primary-text); white-space: pre-wrap; overflow-wrap: anywhere }
.care { border-radius: 3px; background: var(--warning-soft); box-shadow: 0 3px var(--warning-mark); print-color-adjust: exact }
.notes { padding: 0; list-style: none; font-size: 1.05rem }
.notes li { margin: 0 }

@media (max-width: 30rem) { .letters { font-size: 2rem } }
@media print {
  .screen-only { display: none }
  /* Not every browser keeps a grid's rows whole at the end of a page. */
  .bench, .bench > .stack, .lines { display: block }
  .card, .bench > figure { margin-top: 1rem }
  .line { break-inside: avoid }
  .bench > figure { max-width: 5.5cm; break-inside: avoid }
}
