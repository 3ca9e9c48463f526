/* A plate is white and blue in dark mode too, and on paper. */
.plate {
  display: flex;
  align-items: center;
  justify-content: center;
  width: 100%;
  aspect-ratio: 1;
  border-radius: 50%;
  background: url(/rim.svg) center / contain no-repeat;
  box-shadow: 0 1.25rem 2rem -1rem rgb(20 35 80 / 0.4);
  color: #1f4494;
  font-family: var(--font-lettering);
  line-height: 1.15;
  text-align: center;
  print-color-adjust: exact;
}

/* All that's in here is measured by its width, so narrowing it shrinks the lettering. */
.well { container-type: inline-size; display: flex; flex-direction: column; align-items: center }
.well > :global(svg) { width: 7cqi; height: 7cqi; margin-block: -2cqi 1.5cqi; stroke-width: 1.5 }
.painted { max-width: 56cqi; margin: 0; white-space: pre-wrap; overflow-wrap: anywhere }
.first_name, .second_name { font-style: italic }
.date { margin-top: 3cqi }
.place { max-width: 44cqi; margin-top: 0.8cqi }
.extra { margin-top: 0.8cqi }
.and { font-size: 4cqi; font-style: italic }
.gap { width: 30cqi; height: 5cqi; margin-bottom: 2cqi; border-bottom: 0.5cqi dotted #a9bbe0 }
