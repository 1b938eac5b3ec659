.help { width: min(620px, 94vw); max-width: none }
h2 { margin: 0 }
h3 { margin: 16px 0 6px }
p, ol { margin: 12px 0 }
li { margin: 4px 0 }
