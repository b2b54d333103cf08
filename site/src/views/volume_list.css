h2 { margin: 1rem 0 0 }

article { display: grid; grid-template-rows: auto 1fr auto; min-width: 0; border: 1px solid var(--manila-edge); border-top-width: 7px; border-radius: var(--radius); background: var(--manila) }
article.locked { border-color: light-dark(#a9b8c2, #44545f); background: light-dark(#dfe6ea, #252e35) }

header { display: flex; flex-wrap: wrap; gap: 0 1rem; align-items: baseline; justify-content: space-between; margin: 0.75rem 0.9rem 0; padding: 0.35rem 0.7rem; background: var(--card); border-radius: 2px }
header .stamp { white-space: normal }
h3 { margin: 0; font: 600 1.1rem var(--font-heading) }

.contents { display: flex; flex-wrap: wrap; gap: 0.5rem; align-content: start; align-items: center; padding: 0.75rem 0.9rem }
.family { display: flex; flex-wrap: wrap; gap: 3px; align-items: center; padding: 5px; border-radius: 4px; background: light-dark(#0000001a, #ffffff1a) }
.family :global(svg) { width: 12px; height: 12px }

.leaf {
  display: grid;
  place-content: end;
  min-width: 25px;
  height: 33px;
  padding: 0 2px 1px;
  background: var(--paper);
  color: #9c2b23;
  font: 600 0.62rem var(--font-stamp);
  box-shadow: 0 1px 2px #00000033;
  cursor: default;
}

.leaf.blacked-out { background: var(--bars) top / 75% 60% no-repeat var(--paper) }
.leaf.placeholder { background: var(--withhold); color: white }

footer { display: flex; gap: 0.6rem; align-items: center; padding: 0 0.9rem 0.7rem; font-size: 0.8rem }
progress { flex: 1; width: auto }
