.detail { display: flex; flex-direction: column; gap: 14px; padding: 16px var(--edge) 24px }
header { display: flex; flex-wrap: wrap; align-items: center; gap: 8px 12px }
hgroup { flex: 1 1 320px; min-width: 0 }
h3 { margin: 0; font: 600 19px/1.3 var(--serif) }
hgroup code { padding: 0; border: 0; background: none; font: 600 0.85em var(--mono); overflow-wrap: anywhere }
hgroup p { display: flex; flex-wrap: wrap; gap: 2px 16px; margin: 4px 0 0; font-size: 13px }
.stepper { display: flex; align-items: center; gap: 4px; font-variant-numeric: tabular-nums }

.sides { display: grid; grid-template-columns: repeat(auto-fit, minmax(min(380px, 100%), 1fr)); gap: 12px }
.side { display: flex; flex-direction: column; gap: 6px; padding: 10px 12px; border-radius: var(--radius); background: var(--run-soft) }
.order { margin: 0 0 2px }
.order strong { color: var(--run) }
.quote { display: grid; grid-template-columns: 20px auto minmax(0, 1fr); align-items: start; gap: 8px }
.party {
  border-radius: 50%;
  background: var(--thread);
  color: var(--background);
  font: 700 11px/20px var(--font-sans);
  text-align: center;
}

h4 { margin: 0 0 6px; font-size: 13px }
.clues ul { display: grid; gap: 3px; margin: 0; padding: 0; list-style: none }
.clues li { display: flex; gap: 10px; margin: 0 }
.points { flex: 0 0 28px; color: var(--primary-text); font-weight: 650; text-align: end }
.points.against { color: var(--muted-foreground) }
