.timetable { padding-inline: 0; outline: none }
header { display: flex; flex-wrap: wrap; align-items: center; gap: 0.3rem 0.9rem; padding-inline: 1rem }
header button { margin-left: auto }
ul { margin: 0; padding: 0; list-style: none }
li { display: grid; grid-template-columns: minmax(4rem, 80fr) minmax(0, 740fr); margin: 0; --own: oklch(0.78 0.15 var(--hue)) }
li:hover, li.open { background: #ffffff0a }
.name { display: block; padding: 0 0 0 1rem; overflow: hidden; color: var(--own); font-size: 0.85rem; text-align: left; text-overflow: ellipsis; white-space: nowrap }
.name:hover { text-decoration: underline }

.track { position: relative; height: 28px; touch-action: pan-y; user-select: none }
.track > * { position: absolute; top: 5px; height: 18px; font-size: 11px; font-weight: 600; line-height: 18px; text-align: center }
.stay { top: 12px; height: 4px; background: var(--own); opacity: 0.7 }
.visit { overflow: hidden; border-radius: 4px; background: oklch(0.34 0.06 var(--hue)); color: oklch(0.92 0.06 var(--hue)); white-space: nowrap; cursor: grab }
.visit::before, .visit::after { content: ""; position: absolute; inset-block: 0; width: 8px; cursor: ew-resize }
.visit::before { left: 0; border-left: 3px solid var(--own) }
.visit::after { right: 0; border-right: 3px solid var(--own) }
.began-earlier::before, .ends-later::after { content: none }
.troubled { background-image: repeating-linear-gradient(135deg, #ffffff38 0 2px, transparent 2px 6px) }
.sign { top: -4px; z-index: 1; width: 14px; height: 12px; translate: -50%; clip-path: polygon(50% 0, 100% 100%, 0 100%); background: #ffd766; color: #14122a; font-size: 9px; font-weight: 800; line-height: 15px }
.handle { display: grid; place-content: center; width: 18px; translate: -50%; border-radius: 50%; cursor: ew-resize }
.arrival { background: var(--own); color: #14122a }
.bedtime { border: 1px solid var(--own); background: var(--panel); color: var(--own) }
.bedtime :global(svg) { width: 11px; height: 11px; fill: currentColor }
.now { top: 0; width: 1px; height: 100%; background: #fff6dc70; pointer-events: none }
.dragging, .dragging * { cursor: grabbing }

.mishap { display: flex; align-items: center; gap: 0.4rem; padding-inline: 1rem }
.more-mishaps { justify-self: start; margin-inline: 1rem }

@media (max-width: 900px) {
  .track { margin-right: 0.6rem }
}
