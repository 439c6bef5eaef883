.staff { display: block; width: 100%; cursor: col-resize; user-select: none }
.line { fill: #1d1e40; opacity: 0.88 }
.shaded { fill: #101128 }
.line-name { display: none; fill: #a5a1c4; font-size: 10px }
.bar-line { stroke: #ffffff1c }
.hour { fill: #a5a1c4; font-size: 11px }
.last { text-anchor: end }
.movement-line { stroke: #f5c877a0; stroke-dasharray: 2 4 }
.playhead { stroke: #fff6dc; stroke-width: 1.5; pointer-events: none }

.held { fill: #ffbe55; opacity: 0.26 }
.break { stroke: #ffd98a; stroke-width: 2; stroke-linecap: round; pointer-events: none }
.threads { stroke: oklch(0.76 0.15 var(--hue) / 0.75); stroke-width: 2 }

.route { fill: none; stroke: #dcd8ff; stroke-linejoin: round; opacity: 0.42; pointer-events: none }
.route-1 { stroke-dasharray: 5 3 }
.route-2 { stroke-dasharray: 1.5 2.5 }

.note { fill: oklch(0.78 0.15 var(--hue)); stroke: #12122a }
.note text { fill: #14122a; stroke: none; font-size: 9px; font-weight: 700; text-anchor: middle }
.ripple { stroke: none; opacity: 0; scale: 3.6; pointer-events: none }
.ringing .ripple { opacity: 0.6; scale: 1.7 }
.dim { opacity: 0.18 }

.caption { display: flex; align-items: center; gap: 0.7rem; min-width: 0; padding-inline: 0.6rem; color: #fff6e4 }
.caption div { min-width: 0 }
.caption p, .caption small { display: block; margin: 0; color: inherit; line-height: 1.2; overflow: hidden; text-overflow: ellipsis; white-space: nowrap }
.caption p { font-family: var(--font-heading); font-size: 1.15rem }
.caption b { flex: none; width: 2.8rem; border-radius: 1rem; background: oklch(0.78 0.15 var(--hue)); color: #14122a; line-height: 1.8; text-align: center }

@media (prefers-reduced-motion: no-preference) {
  :global(.playing) .playhead { transition: translate var(--beat) linear }
  :global(.playing) .note:not(.ringing) .ripple { transition: opacity 1s ease-out, scale 1s ease-out }
}

@media (max-width: 900px) {
  .caption p { font-size: 0.95rem }
}

@media (max-width: 700px) {
  .line-name { display: block }
}
