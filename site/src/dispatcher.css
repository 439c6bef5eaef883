.policies { display: grid; grid-template-columns: repeat(3, minmax(0, 1fr)); gap: 0.5rem }
.policy { display: grid; gap: 0.3rem; padding: 0.5rem; border: 1px solid #34355a; border-radius: 10px; color: #b3b0d1; text-align: center }
.policy:hover { border-color: #6d6a9c }
.policy[aria-pressed="true"] { border-color: var(--lamplight); background: #f5c87716; color: var(--lamplight) }
.policy svg { width: 100%; height: auto; fill: none; stroke: currentColor; stroke-width: 1.3; stroke-linejoin: round }
