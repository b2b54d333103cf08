main { display: grid; grid-template-columns: minmax(0, 1fr); gap: 1.5rem; max-width: 86rem; margin: 0 auto; padding: 1.25rem clamp(1rem, 3vw, 2rem) 4rem }

aside { margin-bottom: -0.6rem; color: var(--muted-foreground); font-size: 0.85rem }
aside span { margin-right: 0.75rem }
aside button { margin-right: 0.75rem; font-size: inherit }

.pipeline { display: flex; gap: 0; padding: 0; border: 0; box-shadow: none; background: none; overflow-x: auto }

/* Each tab is an arrow that points into the next. */
.pipeline :global([role=tab]) {
  --point: 14px;
  display: grid;
  flex: 1 0 9.5rem;
  gap: 0;
  justify-content: start;
  justify-items: start;
  height: auto;
  margin: 0 -10px 0 0;
  padding: 0.65rem 1.25rem 0.6rem 1.9rem;
  border: 0;
  border-radius: 0;
  box-shadow: none;
  background: var(--card);
  color: var(--foreground);
  clip-path: polygon(0 0, calc(100% - var(--point)) 0, 100% 50%, calc(100% - var(--point)) 100%, 0 100%, var(--point) 50%);
}

.pipeline :global([role=tab]:last-child) { margin: 0 }
.pipeline :global([role=tab]:hover) { background: var(--manila) }
.pipeline :global([role=tab][aria-selected=true]) { background: var(--primary); color: var(--primary-foreground) }
.pipeline :global([role=tab]:focus-visible) { outline: 0; text-decoration: underline }

.name { font-size: 0.72rem; font-weight: 600; letter-spacing: 0.07em; text-transform: uppercase }
.tally { font-size: 0.8rem; font-weight: 400; white-space: nowrap }
.tally b { font: 600 1.5rem/1.2 var(--font-heading) }
.attention b { padding: 0 0.4rem; border-radius: 4px; background: var(--undecided); color: var(--ink) }

.stage { display: grid; grid-template-columns: minmax(0, 1fr); gap: 1rem; margin: 0; padding: 0 }
header { display: flex; flex-wrap: wrap; gap: 0.75rem 2rem; align-items: center; justify-content: space-between }
h1 { font-size: 1.65rem }

/* Seven arrows don't fit a narrow screen, so there they wrap as plain tiles. */
@media (width < 68rem) {
  .pipeline { flex-wrap: wrap; gap: 3px }
  .pipeline :global([role=tab]) { flex-basis: 6.4rem; margin: 0; padding: 0.4rem 0.55rem; border-radius: 4px; clip-path: none }
  .name { font-size: 0.65rem }
  .tally b { font-size: 1.15rem }
}
