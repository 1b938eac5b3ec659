.notice { display: flex; flex-wrap: wrap; align-items: center; gap: 4px 12px; margin: 0 }

.splits { margin-bottom: 16px }
h3 { margin: 0 0 6px; font-size: 13px }
ul { display: grid; gap: 6px; max-height: 200px; margin: 0; padding: 0; overflow-y: auto; list-style: none }
.split { display: flex; flex-wrap: wrap; align-items: start; gap: 4px 8px; margin: 0 }
.split-line {
  display: grid;
  flex: 1 1 240px;
  grid-template-columns: auto minmax(0, 1fr);
  align-items: start;
  gap: 10px;
  padding: 4px 8px;
  border-radius: var(--radius);
  background: var(--run-soft);
}
