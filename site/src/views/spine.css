.spine {
  --gilt: #f3dfae;
  container-type: inline-size;
  position: relative;
  display: flex;
  flex-direction: column;
  gap: 0.5rem;
  width: 100%;
  padding-block: 0.7rem 0.6rem;
  border-radius: 6px 6px 2px 2px;
  /* The shading rounds the spine, and the fine lines are the cloth's weave. */
  background-image:
    linear-gradient(90deg, #0007, #fff2 12%, #fff0 40%, #0001 80%, #0007),
    repeating-linear-gradient(0deg, #ffffff08 0 1px, #0000 1px 3px);
  box-shadow: 3px 0 8px #0007;
  user-select: none;
}

.title {
  display: grid;
  flex: 1;
  place-items: center;
  min-height: 0;
  padding-inline: 0.3rem;
  overflow: hidden;
  color: var(--gilt);
  font: 0.95rem / 1.15 var(--font-heading);
  text-align: center;
  text-shadow: 0 1px 1px #0008;
  writing-mode: vertical-rl;
}

.trim-bands .title {
  border-top: 4px double var(--gilt);
  border-bottom: 4px double var(--gilt);
}

.trim-frame .title {
  margin: 0 12%;
  border: 1px solid #f3dfae99;
  font-style: italic;
}

.trim-plate .title {
  border-top: 1px solid var(--gilt);
  border-bottom: 1px solid var(--gilt);
  background: #0005;
}

/* Every sticker is as tall as the longest, so that the top lines can be read across the shelf. */
.sticker {
  --characters: max(5, var(--longest-line));
  display: flex;
  flex-direction: column;
  height: calc(9.3em + var(--more-lines) * 1.24em);
  margin-inline: 9%;
  padding: 0.3em 0 0.3em max(3%, 41% - var(--characters) * 0.5ch);
  border-radius: 3px;
  background: #fffdf6;
  box-shadow: 0 1px 2px #0008;
  color: #211c17;
  font: 600 1rem / 1.24 var(--font-label);
  text-align: start;
}

/* The type shrinks until the longest line fits. A character is about 0.6em wide. */
.sticker > span { font-size: min(1em, 76cqi / var(--characters) / 0.6); line-height: 1lh }
i { font-weight: 400 }

.deciding {
  border-radius: 3px;
  background: var(--highlighter);
  box-shadow: 0 0 0 1px #b07d00;
}

@media (max-width: 42rem) {
  .spine { gap: 0.3rem; padding-block: 0.4rem }
  .title { padding: 0 0.25rem; font-size: 0.7rem; writing-mode: horizontal-tb }
  .trim-frame .title { margin: 0 5% }
  .sticker { font-size: 0.875rem }
}
