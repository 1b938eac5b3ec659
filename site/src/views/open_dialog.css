.open { width: min(960px, 94vw); max-width: none }
form { max-width: none }
.slots { display: grid; grid-template-columns: repeat(auto-fit, minmax(min(300px, 100%), 1fr)); gap: 12px }
.slot { display: grid; align-content: start; gap: 8px; padding: 12px; border-radius: var(--radius); background: var(--run-soft) }
.slot.dropping { outline: 2px solid var(--run) }
h3 { margin: 0; color: var(--run); font-size: 15px }

textarea, .file { height: min(200px, 22dvh) }
textarea { width: 100%; field-sizing: fixed; font: 12px/1.5 var(--mono); white-space: pre; resize: none }
.file {
  display: grid;
  place-content: center;
  justify-items: center;
  gap: 4px;
  border-radius: var(--radius);
  background: var(--background);
  overflow-wrap: anywhere;
}
.preview { min-height: 1.5em; margin: 0; font-size: 12.5px; overflow-wrap: anywhere }
.preview span { display: block }

.fields { display: grid; grid-template-columns: repeat(auto-fit, minmax(min(300px, 100%), 1fr)); gap: 12px; align-items: start }
.field input { max-width: 240px }
.bounds { display: grid; grid-template-columns: repeat(2, minmax(0, 1fr)); gap: 2px 12px }
.bounds small { grid-column: 1 / -1; color: var(--muted-foreground); line-height: 1.4 }
