.docket { display: grid; grid-template-columns: repeat(auto-fit, minmax(min(100%, 24rem), 1fr)); gap: 1.25rem 3rem; align-items: center; padding: 1.25rem 1.5rem }
.summary { display: flex; flex-wrap: wrap; gap: 0.5rem 1.25rem; align-items: center }
.summary > * { margin: 0 }
h2 { font-size: 1.5rem }
.stamp { flex-basis: 100%; font-size: 1.25rem; white-space: normal }

.seal {
  padding: 0.05rem 0.6rem;
  border: 3px double;
  border-radius: 4px;
  color: var(--stamp);
  font: 700 0.9rem/1.6 var(--font-stamp);
  letter-spacing: 0.15em;
  text-transform: uppercase;
  rotate: -5deg;
}

.seal.draft { border: 1px dashed; color: var(--muted-foreground); rotate: none }

@media (prefers-reduced-motion: no-preference) {
  .seal:not(.draft) { animation: press 250ms ease-in }
}

@keyframes press { from { scale: 2.5; opacity: 0 } }

dl { display: flex; flex-wrap: wrap; gap: 0.5rem 2rem }
dl > div { display: block }
dt { color: var(--muted-foreground); font-size: 0.8rem }
dd { margin: 0; font: 600 1.5rem var(--font-heading) }

.actions { display: grid; gap: 0.6rem }
.actions > * { margin: 0 }
.leaks { display: block; max-height: 9rem; overflow: auto; list-style: none }
h3 { color: var(--muted-foreground); font: 600 0.72rem var(--font-sans); letter-spacing: 0.07em; text-transform: uppercase }
