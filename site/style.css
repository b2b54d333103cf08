@import "stet/look";

@palette { color: #1f4f6e; gray: warm }

:root {
  --font-heading: "Iowan Old Style", Charter, "Bitstream Charter", Georgia, serif;
  --font-stamp: ui-monospace, "SF Mono", Menlo, Consolas, "DejaVu Sans Mono", monospace;
  --radius: 6px;

  --desk: light-dark(#f5f2eb, #0b0a09);
  --paper: light-dark(#ffffff, #e9e6de);
  --ink: #23211e;
  --manila: light-dark(#eadbb8, #473d29);
  --manila-edge: light-dark(#c9b27e, #6f6040);
  --stamp: light-dark(#9c2b23, #f0978e);
  --produce: #3f9168;
  --withhold: light-dark(#2b2926, #050505);
  --undecided: #e3a21a;
  /* Two bars blacked out of a sheet. */
  --bars: linear-gradient(transparent 20%, var(--ink) 0 42%, transparent 0 58%, var(--ink) 0 80%, transparent 0);
}

html, body { background: var(--desk) }
h1, h2 { font-family: var(--font-heading); font-weight: 600; letter-spacing: -0.01em }

/* A running number, and a number from the review. */
.stamp, .stamps, .review-number { font-family: var(--font-stamp); font-size: 0.86em; white-space: nowrap }
.stamp, .stamps { color: var(--stamp); font-weight: 600 }
.review-number { color: var(--muted-foreground) }


button.outlined { border: 1px solid color-mix(in srgb, var(--input) 50%, transparent); background: var(--card) }
button.outlined:hover { border-color: var(--primary) }
button.outlined[aria-pressed=true] { border-color: var(--primary); background: var(--primary); color: var(--primary-foreground) }

.panel {
  padding: 1rem 1.25rem;
  border: 1px solid var(--border);
  border-radius: var(--radius);
  background: var(--card);
  min-width: 0;
}

.tiles {
  display: grid;
  gap: 1rem;
  grid-template-columns: repeat(auto-fill, minmax(min(100%, var(--tile, 23rem)), 1fr));
}

/* The small sheets of paper that stand for pages at every stage. */
.sheets { display: inline-flex; flex-wrap: wrap; gap: 3px; align-items: center; vertical-align: middle }
.sheets > small { color: var(--muted-foreground); white-space: nowrap }

.sheet {
  display: inline-block;
  flex: none;
  width: var(--sheet, 13px);
  aspect-ratio: 3 / 4;
  border: 1px solid #8f8a7f;
  border-radius: 1px;
  background: var(--paper);
}

.sheet[data-mark=produce] { border-color: var(--produce); box-shadow: inset 0 3px var(--produce) }
.sheet[data-mark=redact] { background: var(--bars) center / 75% 100% no-repeat var(--paper); border-color: var(--ink) }
.sheet[data-mark=withhold] { background: var(--withhold); border-color: light-dark(#2b2926, #8f8a7f) }
.sheet[data-mark=leave_out] { background: none; border-style: dashed }
.sheet[data-mark=undecided] { background: var(--undecided); border-color: #a8730a }

.panel tr { --row-background: var(--card) }
.panel th { background: var(--card) }
td.unbroken { white-space: nowrap }
td.stamps { min-width: 14rem; white-space: normal }
td.roomy { min-width: 18rem }

/* Something for the coordinator to decide. */
.question {
  display: grid;
  gap: 0.5rem;
  padding: 0.65rem 0.8rem;
  border-left: 3px solid var(--undecided);
  border-radius: 0 var(--radius) var(--radius) 0;
  background: color-mix(in srgb, var(--undecided) 12%, var(--card));
  overflow-wrap: anywhere;
}

.question:not(:first-child) { margin-top: 0.5rem }
.question.settled { border-color: var(--produce); background: color-mix(in srgb, var(--produce) 9%, var(--card)) }
.question p { margin: 0 }
.question strong { display: block }
.question ul { margin: 0; padding: 0; list-style: none; color: var(--muted-foreground); font-size: 0.85rem }
.question li { margin: 0 }
.question .covered { max-height: 9rem; overflow: auto; font-size: 0.85rem }
.change { margin: 0.3rem 0 0 1.5rem; font-size: 0.85rem }

.redacted { padding: 0.1rem 0.35rem; background: var(--withhold); color: #e9e6de; box-decoration-break: clone }
