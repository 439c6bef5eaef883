@import "stet/look";

@palette { color: #f5c877; gray: cool }

:root {
  --font-heading: "Iowan Old Style", "Palatino Linotype", Palatino, Georgia, serif;
  --lamplight: #f5c877;
  --panel: #17182e;
  /* This matches beats_per_second in clock.stet. */
  --beat: 167ms;
}

/* The data table takes its colors from the root. */
:root:has(main.dark), main.dark {
  --background: #111226;
  --card: #111226;
  --popover: #1f2040;
  --secondary: #282949;
  --muted: #282949;
  --accent: #31325a;
  --border: #2e2f52;
}

html, body { background: #0d0e1e }

main { display: grid; grid-template-columns: minmax(0, 1fr); gap: 0.75rem; max-width: 1400px; margin: 0 auto; padding: 0.9rem 20px 3rem; background: none }
main > header { display: flex; flex-wrap: wrap; align-items: center; justify-content: space-between; gap: 0.5rem 1rem }
hgroup p { margin: 0; font-size: 0.85rem }
h1 { margin: 0; color: var(--lamplight); font-size: 1.6rem; font-weight: 500 }
h2 { margin: 0; font-size: 1.1rem; font-weight: 500 }

.toolbar { --gap: 0.2rem }
.confirm h2 { margin-bottom: 1rem }

/* An evening's name may be one long word. */
dialog h2, [role=menuitem], .toast { overflow-wrap: anywhere; white-space: normal }

/* The right column is under the score, so that the timetable's hours line up with the score's. */
.desk { display: grid; grid-template-columns: minmax(0, 420fr) minmax(0, 820fr); align-items: start }
.settings { display: grid; gap: 0.75rem; margin-right: 0.75rem }
.panel { display: grid; grid-template-columns: minmax(0, 1fr); gap: 0.7rem; padding: 0.9rem 1rem; border-radius: 14px; background: var(--panel) }
.panel p { margin: 0; font-size: 0.85rem }
.panel .scope { color: var(--lamplight); font-variant-numeric: tabular-nums }
.setting { display: flex; align-items: center; justify-content: space-between; gap: 0.5rem; width: 100%; font-weight: 400 }
.setting select { width: auto }

@media (max-width: 900px) {
  main { padding-inline: 10px }
  .toolbar { --gap: 0rem; font-size: 0.85rem }
  .toolbar > button { padding-inline: 0.5rem }
  .desk { grid-template-columns: minmax(0, 1fr); gap: 0.75rem }
  .settings { margin-right: 0 }
}
