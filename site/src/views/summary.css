.summary {
  display: flex;
  flex-wrap: wrap;
  align-items: center;
  justify-content: space-between;
  gap: 12px 32px;
  padding: 14px var(--edge) 10px;
}
hgroup { flex: 1 1 300px; min-width: 0 }
h2 { margin: 0; font: 600 20px var(--serif); overflow-wrap: anywhere }
.badge { margin-inline-start: 10px; font-family: var(--font-sans); vertical-align: 3px }
hgroup p { margin: 2px 0 0; color: var(--muted-foreground) }

.alert, .excerpts { flex: 1 0 100%; margin: 0; overflow-wrap: anywhere }
.excerpts { display: flex; flex-wrap: wrap; gap: 4px 16px }
.excerpts code { white-space: pre-wrap }

.funnel {
  display: grid;
  grid-template-columns: repeat(auto-fit, minmax(150px, 1fr));
  flex: 0 1 780px;
  gap: 8px 16px;
  margin: 0;
}
.stage { display: flex; flex-wrap: wrap; align-items: baseline; gap: 4px 6px }
dd { order: -1; margin: 0; font-size: 20px; font-weight: 650; font-variant-numeric: tabular-nums }
dt { color: var(--muted-foreground); font-size: 12.5px; font-weight: 400 }
.stage::after {
  content: "";
  width: 100%;
  height: 5px;
  border-radius: 3px;
  background: linear-gradient(to right, var(--ring) var(--share), var(--secondary) 0);
}
