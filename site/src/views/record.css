.outcomes { display: flex; gap: 0.2rem }

.outcomes > span {
  display: grid;
  place-items: center;
  width: 1.15rem;
  height: 1.15rem;
  border: 1px solid light-dark(#c4b99f, #5c5448);
  border-radius: 50%;
  color: white;
}

.outcomes :global(svg) { width: 0.75rem; height: 0.75rem; stroke-width: 3.5 }
.outcomes > .right { border: 0; background: #27795b }
.outcomes > .wrong { border: 0; background: #b3301f }
