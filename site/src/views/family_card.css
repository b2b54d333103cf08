article { display: grid; grid-template-rows: auto 1fr; min-width: 0; border: 1px solid var(--manila-edge); border-radius: var(--radius); background: var(--card); overflow: hidden }
header { display: flex; gap: 1rem; align-items: center; justify-content: space-between; padding: 0.4rem 0.9rem; background: var(--manila); font-size: 0.8rem }
header .badge { background: var(--card) }
.contents { display: grid; gap: 0.75rem; align-content: start; padding: 0.8rem 0.9rem }
ul { display: grid; gap: 0.7rem; margin: 0; padding: 0; list-style: none }
li { margin: 0 }

.line { display: grid; grid-template-columns: auto minmax(0, 1fr); gap: 0.1rem 0.5rem; align-items: center }
.line > :global(svg) { color: var(--muted-foreground) }
.title { font-weight: 500; overflow-wrap: anywhere }
.under { display: flex; flex-wrap: wrap; grid-column: 2; gap: 0.1rem 0.6rem; align-items: center; --sheet: 11px }
