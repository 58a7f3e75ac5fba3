.compare {
  display: grid;
  grid-template-columns: repeat(auto-fit, minmax(min(22rem, 100%), 1fr));
  gap: 1rem 2rem;
  margin-top: 1.25rem;
}

input { font-family: var(--font-label) }
small { overflow-wrap: anywhere }
