/* The right column is as wide as the score. */
.strip { grid-area: 1 / 1 / auto / -1; display: grid; grid-template-columns: minmax(0, 500fr) minmax(0, 740fr); align-items: start; padding-block: 0.6rem; background: var(--panel) }
.tools { display: grid; gap: 0.5rem; padding-inline: 1rem; --gap: 0.35rem }
.loop { padding: 0.35rem 0.3rem; font-size: 0.85rem; font-weight: 400 }

/* A short movement needs as much room for its words as a long one. */
.cards { display: grid; grid-template-columns: repeat(auto-fit, minmax(4.6rem, 1fr)); gap: 0.25rem; padding-inline: 1.35% }
.movement { display: grid; align-content: start; justify-content: stretch; gap: 0; padding: 0.25rem 0.35rem; border: 1px solid #34355a; border-radius: 8px; color: #b3b0d1; font-size: 0.72rem; line-height: 1.25; text-align: left; white-space: normal }
.movement b { font-size: 0.8rem; font-variant-numeric: tabular-nums }
.movement:hover { border-color: #6d6a9c }
.movement[aria-current="true"] { border-color: var(--lamplight); background: #f5c87716; box-shadow: inset 0 -2px var(--lamplight); color: var(--lamplight) }

@media (max-width: 700px) {
  .strip { grid-row: auto; grid-template-columns: minmax(0, 1fr); gap: 0.5rem; margin-top: -5.2%; padding-inline: 0.3rem }
  .tools { padding-inline: 1.35% }
}
