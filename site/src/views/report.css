.corrections, .needless {
  display: grid;
  grid-template-columns: repeat(auto-fill, minmax(min(22rem, 100%), 1fr));
  gap: 0.9rem;
  margin: 0;
  padding: 0;
  list-style: none;
}

.needless { align-items: start }
ol:empty { display: none }
li { margin: 0 }
.sharing { font-weight: 600 }
.stray { color: var(--red-ink) }
h3 { display: flex; align-items: center; justify-content: space-between; gap: 0.5rem }
.badge { flex: none; font-family: var(--font-sans) }
.alert { margin: 0 }

/* A line parts a card's two comparisons. */
.needless li > :global(:is(footer, .identical) + *) { padding-top: 0.55rem; border-top: 1px dashed var(--rule-line) }
