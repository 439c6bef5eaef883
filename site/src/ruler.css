/* The margins are the score's, so that a start is directly above its line there. */
.ruler { position: relative; height: 2rem; margin-inline: 1.35%; background: linear-gradient(#34355a 0 0) center / 100% 6px no-repeat; cursor: pointer; touch-action: pan-y; user-select: none }
.ruler > * { position: absolute; top: 50%; translate: 0 -50% }
.current { height: 6px; background: var(--lamplight) }
.clock-hand { width: 2px; height: 14px; background: #fff6dc }
.start { width: min(1.25rem, 4.4%); translate: -50% -50%; border: 1px solid #c9ab6c; border-radius: 5px; background: #1b1a33; color: #f7e4b8; font-size: 0.75rem; font-weight: 600; line-height: 1.35rem; text-align: center }
.start, .dragging { cursor: ew-resize }
.start:hover, .start:focus-visible { z-index: 1; background: #35325a }

@media (pointer: coarse) {
  .ruler { height: 2.75rem }
  .start { line-height: 1.9rem }
}
