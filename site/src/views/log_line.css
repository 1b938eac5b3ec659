.line-number { font: 600 12.5px/1.6 var(--mono) }
.line-text {
  padding: 0;
  border: 0;
  background: none;
  font: 12.5px/1.6 var(--mono);
  white-space: pre-wrap;
  overflow-wrap: anywhere;
}
.piece-time { color: var(--muted-foreground); font-style: italic }
.piece-thread { color: var(--thread); font-weight: 600 }
.piece-identifier { text-decoration: underline dotted var(--input); text-underline-offset: 3px }
.piece-resource { font-weight: 700 }
.piece-changed {
  padding: 0 3px;
  border-radius: 3px;
  background: light-dark(#ffe28a, #6b5200);
  font-weight: 700;
}
.thread-name { color: var(--thread); font: 600 0.93em var(--mono); overflow-wrap: anywhere }

.source { width: min(1100px, 94vw); max-width: none; --code-max-height: min(440px, 65dvh) }
.source header { margin-bottom: 12px }
.source h2 { margin: 0 }
