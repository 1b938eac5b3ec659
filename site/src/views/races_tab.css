.nothing { display: grid; gap: 14px; padding: 16px var(--edge) 24px }
h3 { margin: 0; font: 600 19px/1.3 var(--serif) }
