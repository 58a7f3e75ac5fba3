code {
  padding: 0;
  border: 0;
  background: none;
  font: 600 1em / 1.6 var(--font-label);
  white-space: pre-wrap;
}

mark {
  padding: 0 0.12em;
  border-radius: 3px;
  background: var(--highlighter);
  color: #211c17;
}

.nothing { font-style: italic; font-weight: 400 }
.ignored { color: var(--muted-foreground); font-weight: 400 }
