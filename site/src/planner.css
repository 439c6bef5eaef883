.planner { grid-column: 1 / -1; display: grid; gap: 0.7rem; margin: 0.3rem 1rem 0.8rem; padding: 0.8rem; border-radius: 10px; background: #0f1024 }
.fields { display: flex; flex-wrap: wrap; align-items: end; gap: 0.4rem 1rem }
label { flex: 1 1 7.5rem; min-width: 0; font-size: 0.8rem; font-weight: 400 }
label b { color: var(--own); font-variant-numeric: tabular-nums }
input, select, .slider { width: 100%; min-width: 0 }

@media (max-width: 600px) {
  .fields { display: grid; grid-template-columns: repeat(2, minmax(0, 1fr)) }
  .fields button { grid-area: 1 / 2; justify-self: end }
}
