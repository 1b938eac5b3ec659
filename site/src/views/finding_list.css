.findings { display: flex; flex-direction: column; height: 100%; background: var(--sidebar) }
.segmented { display: flex; flex: none; margin: 10px 14px 10px var(--edge) }
.segmented button { flex: 1 }
ol { flex: 1; border-top: 1px solid var(--border); margin: 0; padding: 0; overflow-y: auto; list-style: none }

.finding { position: relative; margin: 0; border-bottom: 1px solid var(--border) }
.finding > .plain {
  display: grid;
  grid-template-columns: minmax(20px, auto) minmax(0, 1fr);
  gap: 3px 8px;
  width: 100%;
  padding: 11px 14px 11px var(--edge);
  border-radius: 0;
  text-align: start;
  outline-offset: -2px;
}
.finding > .plain:hover { background: var(--secondary) }
.finding > .plain[aria-current="true"] {
  background: var(--selected);
  box-shadow: inset 3px 0 var(--ring);
}
.rank { grid-row: span 3; align-self: start; color: var(--muted-foreground); font: 600 17px/1.15 var(--serif) }
.name { font: 600 13px/1.5 var(--mono); overflow-wrap: anywhere }
.standing { display: flex; flex-wrap: wrap; align-items: center; gap: 2px 4px; min-height: 22px }
.standing .score { margin-inline-end: auto }
.what { color: var(--muted-foreground); font-size: 13px }

.score {
  display: inline-flex;
  align-items: center;
  gap: 8px;
  color: var(--muted-foreground);
  font-size: 12px;
  font-weight: 600;
  white-space: nowrap;
}
.score::before {
  content: "";
  width: 48px;
  height: 5px;
  border-radius: 3px;
  background: linear-gradient(to right, currentColor var(--share), var(--accent) 0);
}
.score-likely { color: var(--destructive) }
.score-possible { color: var(--warning) }

@media (max-width: 899px) {
  ol { flex: none; max-height: 224px; border-bottom: 1px solid var(--border) }
}
