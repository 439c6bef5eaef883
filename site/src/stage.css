/* The columns are in proportion to their drawings' widths, so the floors line up at any size. */
.stage {
  position: relative;
  isolation: isolate;
  display: grid;
  grid-template-columns: minmax(0, 440fr) minmax(0, 60fr) minmax(0, 740fr);
  border-radius: 14px;
  overflow: hidden;
}

/* The sky has no children, since each change to --night would make the browser restyle them all. */
.sky {
  --star: color-mix(in srgb, transparent, #ffffff80 var(--night));
  position: absolute;
  grid-row: 2 / 3;
  inset: 0;
  z-index: -1;
  background:
    linear-gradient(to top, #15142a 5.4%, transparent 0),
    radial-gradient(circle at 20px 18px, var(--star) 0.6px, transparent 1.5px) 0 0 / 173px 131px,
    radial-gradient(circle at 90px 37px, var(--star) 0.4px, transparent 1.2px) 0 0 / 113px 197px,
    linear-gradient(
      color-mix(in oklab, #3d4a94, #0a0c24 var(--night)),
      color-mix(in oklab, #b4608f, #141838 var(--night)) 55%,
      color-mix(in oklab, #ffb067, #2a2450 var(--night))
    );
}

.score { display: grid; grid-template: minmax(0, 1fr) auto / minmax(0, 1fr) }

/* On a narrow screen the score goes below the house, and scrolls so that its initials stay legible. */
@media (max-width: 700px) {
  .stage { grid-template-columns: minmax(0, 440fr) minmax(0, 60fr) }
  .sky { grid-row: auto }
  .score { grid-column: 1 / -1; grid-template-rows: 3.4rem auto; background: #15142a }
  .sheet { display: grid; grid-template-columns: 740px; overflow-x: auto }
}
