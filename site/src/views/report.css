.corrections {
  display: grid;
  grid-template-columns: repeat(auto-fill, minmax(min(22rem, 100%), 1fr));
  gap: 0.9rem;
  margin: 0;
  padding: 0;
  list-style: none;
}

.corrections:empty { display: none }
li { margin: 0 }
.stray { color: var(--red-ink) }
.badge { float: right; font-family: var(--font-sans) }
.alert { margin: 0 }
