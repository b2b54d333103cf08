form { max-width: none }
textarea { field-sizing: fixed; height: 11rem; font: 0.8rem/1.6 var(--font-stamp); white-space: pre; overflow: auto }
.problems { display: block; overflow-wrap: anywhere }
.problems ul { margin: 0.25rem 0 0 }
details { font-size: 0.9rem }
dl { display: grid; grid-template-columns: minmax(5rem, 9rem) 1fr; gap: 0.35rem 1rem; margin-top: 0.75rem }
dt { font-weight: 600; color: var(--foreground) }
dd { margin: 0; color: var(--muted-foreground) }
