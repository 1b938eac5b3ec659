@import "stet/look";

@palette { color: #5b4bd6; buttons: ink }

:root {
  --font-size: 14px;
  --radius: 8px;
  --mono: ui-monospace, "SF Mono", Menlo, Consolas, "Liberation Mono", monospace;
  --serif: "Iowan Old Style", Charter, Georgia, "Liberation Serif", serif;
  --edge: 20px;
}

/* Green and red are kept for the two runs, so no thread has either. */
.passing { --run: light-dark(#0d7a57, #4fd1a1); --run-soft: light-dark(#f0f9f5, #12211c) }
.failing { --run: light-dark(#c22c3b, #ff8790); --run-soft: light-dark(#fdf3f3, #261618) }
.thread-0 { --thread: light-dark(#5f6b80, #a3aec2) }
.thread-1 { --thread: light-dark(#0a7f92, #4ccfe0) }
.thread-2 { --thread: light-dark(#b42c9c, #f08fe0) }
.thread-3 { --thread: light-dark(#2563d9, #7fadff) }
.thread-4 { --thread: light-dark(#b65a00, #ffab4d) }
.thread-5 { --thread: light-dark(#7440d9, #b9a0ff) }
.thread-6 { --thread: light-dark(#767000, #d3cc52) }
.thread-7 { --thread: light-dark(#8a5a44, #d3a68f) }

.app, .app > main { display: flex; flex-direction: column; min-height: 0 }
.app > main { flex: 1 }
.sections { flex: none; margin: 0; padding: 0 var(--edge) }
.panel { flex: 1; min-height: 0; margin: 0; padding: 0 }

/* A section that holds a table. */
.sheet { box-sizing: border-box; max-height: 100%; padding: 16px var(--edge); overflow: auto }
.lead { max-width: 90ch; margin: 0 0 14px; color: var(--muted-foreground) }
.picker input { width: 100% }
.mono { font-family: var(--mono); font-size: 13px }
.aligned table { table-layout: fixed; width: 100% }
.aligned tr:has([data-difference="Passing only"]) { --row-background: var(--success-soft) }
.aligned tr:has([data-difference="Reworded"]) { --row-background: var(--warning-soft) }
.aligned tr:has([data-difference="Failing only"]) { --row-background: var(--destructive-soft) }

.top {
  display: flex;
  flex-wrap: wrap;
  align-items: center;
  gap: 6px;
  padding: 10px var(--edge);
  border-bottom: 1px solid var(--border);
}
.top h1 {
  display: flex;
  align-items: center;
  gap: 10px;
  margin: 0 auto 0 0;
  font: 600 21px var(--serif);
  letter-spacing: -0.01em;
}
.logo { width: 26px; height: 26px }
.logo path { fill: none; stroke: var(--run); stroke-width: 3; stroke-linecap: round }

.waiting { display: flex; align-items: center; gap: 10px; margin: auto; padding: 80px var(--edge) }
.toasts { --toasts-inset: auto auto 1rem 1rem }
.tip { max-width: min(640px, 92vw); overflow-wrap: anywhere }

/* On a wide screen the page fills the window, and its panes scroll. */
@media screen and (min-width: 900px) {
  .app { height: 100dvh; min-height: 560px }
}
@media (max-width: 899px) {
  :root { --edge: 12px }
  .aligned td { grid-column: 1 / -1; flex-basis: 100%; max-width: none }
}
@media (max-width: 599px) {
  .top h1 { flex: 0 0 calc(100% - 48px) }
}
