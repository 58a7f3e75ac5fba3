.workbench { display: grid; grid-template-columns: minmax(0, 1fr); gap: 0.9rem }
h2 { outline: none; scroll-margin-top: 8rem }
header { display: flex; flex-wrap: wrap; align-items: end; justify-content: space-between; gap: 0.5rem 1.5rem }

.focus {
  margin: 0;
  padding: 0.35rem 0.8rem;
  border-radius: 4px;
  background: light-dark(#ffeeb0, #453a16);
  font-size: 0.9rem;
}

.focus strong { display: block }

@media (max-width: 42rem) {
  h2 { scroll-margin-top: 0.5rem }
  .row > :global(button:not(.ghost)) { flex: auto }
}
