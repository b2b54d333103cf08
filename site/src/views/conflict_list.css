.question {
  display: grid;
  gap: 0.5rem;
  padding: 0.65rem 0.8rem;
  border-left: 3px solid var(--undecided);
  border-radius: 0 var(--radius) var(--radius) 0;
  background: color-mix(in srgb, var(--undecided) 12%, var(--card));
  overflow-wrap: anywhere;
}

.question:not(:first-child) { margin-top: 0.5rem }
.question.settled { border-color: var(--produce); background: color-mix(in srgb, var(--produce) 9%, var(--card)) }
.question p { margin: 0 }
strong { display: block }
ul { margin: 0; padding: 0; list-style: none; color: var(--muted-foreground); font-size: 0.85rem }
li { margin: 0 }
