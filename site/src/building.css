.building { display: block; width: 100%; user-select: none }

.wall { fill: #4a3346 }
.cornice { fill: #6b4a5a }
.tank { fill: #2b2038 }
.landing { fill: #2b2740 }
.numeral { fill: #938cb3; font-size: 9px }
.lobby { fill: #3b3a55 }
.mailboxes { stroke: #8d7a56; stroke-width: 7; stroke-dasharray: 14 2 }
.entrance { fill: #1b2040; stroke: #b69a62; stroke-width: 1.5 }

.room > * { transition: fill var(--beat), opacity var(--beat) }
.air { fill: #191a30 }
.furniture, .lamp { fill: #272843 }
.beam { fill: #fff3c9; opacity: 0 }
.pane { fill: #232a52; stroke: #34355a; stroke-width: 1.5 }
.lit .air { fill: #f5c877 }
.lit .furniture { fill: #d39a55 }
.lit .lamp { fill: #9c5a34 }
.lit .beam { opacity: 0.6 }
.lit .pane { fill: #57518f; stroke: #fff0cd }

.shaft { fill: #121325 }
.cable { stroke: #35344f }
.dial { fill: #121325; stroke: #b69a62 }
.car-number { fill: #e6cf9b; font-size: 10px; text-anchor: middle }
.cab { fill: #3f4a6b; stroke: #c9ab6c; stroke-width: 1.5; transition: fill 0.6s, filter 0.6s }
.open .cab { fill: #fff6dc; filter: drop-shadow(0 0 9px #ffe7a8); transition: none }
.parked .cab { fill: #1b1c33; stroke: #938cb3; stroke-dasharray: 4 3 }
.parking-sign { fill: #b3b0d1; font-size: 18px; font-weight: 700; text-anchor: middle }
.arrow { fill: #ffd98a }

.person { fill: oklch(0.76 0.15 var(--hue)); stroke: #191427; stroke-width: 1 }
.pose-out { opacity: 0 }
.pose-asleep { fill: oklch(0.56 0.09 var(--hue)); stroke: none }
.bed { fill: #45446a }
.snore { fill: #8e8db8; font-size: 9px; font-style: italic }

@media (prefers-reduced-motion: no-preference) {
  :global(.playing) .car, :global(.playing) .person { transition: translate var(--beat) linear }
  :global(.playing) .walker { transition: translate 0.55s ease-out }
  :global(.playing) .pose-riding .walker, :global(.playing) .pose-queuing .walker { transition-duration: var(--beat) }
}
