main {
  display: grid;
  grid-template-columns: repeat(auto-fit, minmax(min(100%, 27rem), 1fr));
  gap: 2rem 4rem;
  align-items: center;
  max-width: 76rem;
  margin: 0 auto;
  padding: clamp(1rem, 6vh, 4rem) clamp(1rem, 3vw, 2rem);
}

.pitch { display: grid; gap: 1.25rem }
h1 { font-size: clamp(2rem, 4vw, 3rem); line-height: 1.08; margin: 0 }
.pitch > p { font-size: 1.1rem; color: var(--muted-foreground) }
ul { display: grid; gap: 0.6rem; padding: 0; list-style: none }
li { display: flex; gap: 0.7rem; align-items: center }
li :global(svg) { flex: none; color: var(--primary-text) }
.panel { padding: 1.5rem; box-shadow: 0 12px 32px #0000000f }

.fan { display: flex; max-width: 31rem; padding: 1rem 0.5rem; container-type: inline-size }

.leaf {
  position: relative;
  display: grid;
  flex: 1;
  grid-template-rows: auto 1fr auto;
  gap: 2cqw;
  aspect-ratio: 3 / 4;
  min-width: 0;
  padding: 2.6cqw 2.4cqw 1.4cqw;
  border: 1px solid #d8d3c7;
  background: var(--paper);
  color: var(--ink);
  font-size: 2.4cqw;
  box-shadow: 0 4px 12px #0000001f;
}

.lines { background: repeating-linear-gradient(#d5d0c4 0 2px, transparent 2px 9px) }
.clip { position: absolute; top: -0.7rem; right: 0.5rem; color: #77726a; font-size: 1.4rem }
code { justify-self: end; padding: 0; background: none; color: #9c2b23; font: 600 1em var(--font-stamp) }

.withheld { grid-template-rows: 1fr auto; background: var(--withhold); color: white; border-color: #55514a }
.withheld b { align-self: center; text-align: center; text-transform: uppercase; letter-spacing: 0.08em }
.withheld .lines { display: none }
.withheld code { color: #f0b3ac }
