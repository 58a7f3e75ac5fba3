.report {
  display: grid;
  grid-template-columns: repeat(auto-fill, minmax(min(22rem, 100%), 1fr));
  gap: 0.9rem;
}

/* The cards of both lists share one grid, so that the second list goes on in the same row. */
ol { display: contents; list-style: none }
ol:empty, .report:not(:has(li)) { display: none }

/* A card with two comparisons is tall, and mustn't stretch the others in its row. */
.report:has(.needless li) { align-items: start }

li { margin: 0 }
.sharing { font-weight: 600 }
.stray { color: var(--red-ink) }
h3 { display: flex; align-items: center; justify-content: space-between; gap: 0.5rem }
.badge { flex: none; font-family: var(--font-sans) }
.alert { margin: 0 }

/* A line parts a card's two comparisons. */
.needless li > :global(:is(footer, .identical) + *) { padding-top: 0.55rem; border-top: 1px dashed var(--rule-line) }
