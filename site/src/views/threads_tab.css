.threads { display: grid; grid-template-columns: 340px minmax(0, 1fr); height: 100% }
ul { margin: 0; padding: 0; overflow-y: auto; border-right: 1px solid var(--border); background: var(--sidebar); list-style: none }
.thread { margin: 0; border-bottom: 1px solid var(--border) }
.thread > .plain { display: grid; grid-template-columns: 1fr; gap: 2px; width: 100%; padding: 10px var(--edge); border-radius: 0; text-align: start; outline-offset: -2px }
.thread > .plain[aria-current="true"] { background: var(--selected); box-shadow: inset 3px 0 var(--thread) }
.names { color: var(--thread); font: 600 13px/1.5 var(--mono); overflow-wrap: anywhere }
.count { color: var(--muted-foreground); font-size: 12.5px }

.cell { display: grid; grid-template-columns: auto minmax(0, 1fr); align-items: start; gap: 10px; text-align: start }
.outcome { display: flex; flex-wrap: wrap; align-items: center; justify-content: space-between; gap: 4px 8px }
.difference { font-size: 12.5px; font-weight: 600 }
[data-difference="Same"] { color: var(--muted-foreground); font-weight: 400 }

@media (max-width: 899px) {
  .threads { display: block }
  ul { max-height: 200px; border-right: 0 }
}
