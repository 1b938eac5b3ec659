.verdicts { display: flex; gap: 6px }
.suspect[aria-pressed="true"] { background: var(--destructive-soft); color: var(--destructive) }
.suspect[aria-pressed="true"] :global(svg) { fill: currentColor }
.note { align-content: start; font-size: 13px; font-weight: 600 }
.note textarea { min-height: 60px; font-weight: 400 }
