.transport { display: grid; grid-template-columns: minmax(0, 500fr) minmax(0, 740fr); align-items: center }
.controls { display: flex; align-items: center; gap: 0.6rem }
.clock { font: 1.45rem/1.1 var(--font-heading); font-variant-numeric: lining-nums tabular-nums }
.census { font-size: 0.75rem; white-space: nowrap }
.scrubber { width: auto; margin-inline: 1.1% }
p { margin: 0 }
.play { min-width: 6.5rem; min-height: 2.6rem; border-radius: 2rem; font-size: 1rem }

@media (max-width: 900px) {
  .transport { grid-template-columns: minmax(0, 1fr); gap: 0.4rem }
  .controls > div { min-width: 0 }
  .census { min-height: 2lh; white-space: normal }
}
