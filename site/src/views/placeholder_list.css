article { display: flex; flex-wrap: wrap; gap: 1.25rem; align-items: start; justify-content: center }
figure { flex: 0 0 10rem; min-width: 0; margin: 0 }
figcaption { display: grid; margin-top: 0.5rem; font-size: 0.8rem; text-align: center; color: var(--muted-foreground) }

.slip, .blacked-out {
  display: grid;
  grid-template-rows: 1fr 1fr auto;
  gap: 0.4rem;
  aspect-ratio: 3 / 4;
  padding: 0.6rem;
  border: 1px solid #d8d3c7;
  background: var(--paper);
  color: var(--ink);
  font: 0.72rem var(--font-heading);
  text-align: center;
  overflow-wrap: anywhere;
  box-shadow: 0 3px 10px #0000001a;
}

.slip b, .blacked-out b { align-self: end; font-size: 0.85rem; letter-spacing: 0.08em; text-transform: uppercase }
code { justify-self: end; padding: 0; background: none; color: #9c2b23; font: 600 0.7rem var(--font-stamp) }
.blacked-out { grid-template-rows: auto 1fr auto }
.bars { margin: 0 0.4rem; background: linear-gradient(transparent 36px, var(--ink) 0 74px, transparent 0), repeating-linear-gradient(#d5d0c4 0 2px, transparent 2px 9px) }

.fields { display: grid; flex: 1 1 15rem; gap: 0.5rem; min-width: 0 }
.field { display: grid; grid-template-columns: auto 4.6rem minmax(0, 1fr); gap: 0.5rem; align-items: start; opacity: 1 }
.label { color: var(--muted-foreground) }
.value { color: var(--foreground); overflow-wrap: anywhere }
.value small { display: block; color: var(--muted-foreground) }
.why { margin-top: 0.25rem }
