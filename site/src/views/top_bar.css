header {
  display: flex;
  flex-wrap: wrap;
  gap: 0.25rem;
  align-items: center;
  padding: 0.6rem max(clamp(1rem, 3vw, 2rem), 50% - 41rem);
  border-bottom: 1px solid var(--border);
  background: var(--card);
}

strong { display: flex; gap: 0.6rem; align-items: center; margin-right: auto; font: 600 1.15rem/2.25rem var(--font-heading) }
strong :global(svg) { color: var(--stamp) }
.wide-dialog { width: 48rem; max-width: calc(100vw - 2rem) }

@media (width < 48rem) {
  strong { flex-basis: 100% }
  header > :global(button) { flex: 1; padding-inline: 0.25rem; font-size: 0.8rem }
  header > :global(button svg) { display: none }
}
