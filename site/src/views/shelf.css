.bookcase {
  --columns: var(--books);
  /* The books grow with their stickers, which have room for seven lines or more. */
  --more-lines: max(0, var(--most-lines, 0) - 7);
  --book-height: calc(20rem + var(--more-lines) * 1.4rem);
  --shelf-width: calc(var(--columns) * 6.25rem);
  --headroom: 3.5rem;
  --plank: 1.3rem;
  --row: calc(var(--headroom) + var(--book-height) + var(--plank));
  position: relative;
  padding-inline: 0.5rem;
  overflow-x: clip;
  border: 0.7rem solid #7a5030;
  border-bottom: 0;
  border-top-color: #8d5f3a;
  border-radius: 8px 8px 3px 3px;
  /* The plank repeats, so that there's one under each row when the books wrap. */
  background:
    linear-gradient(0deg, #6b4426, #a3734a calc(var(--plank) - 2px), #c8996b var(--plank), #0000 0) 0 0 / 100% var(--row),
    radial-gradient(70% 24rem at 50% 0, #ffcf8730, #0000),
    repeating-linear-gradient(90deg, #2c1c11 0 5.5rem, #21140b 5.5rem 5.6rem);
  box-shadow: inset 0 10px 18px #0008, 0 10px 18px -10px #000a;
}

.shelf {
  position: relative;
  display: grid;
  grid-template-columns: repeat(var(--columns), minmax(0, 1fr));
  gap: calc(var(--headroom) + var(--plank)) 0;
  max-width: var(--shelf-width);
  margin: 0 auto;
  padding: var(--headroom) 0 var(--plank);
  list-style: none;
}

.shelf > :global(li) {
  display: flex;
  align-items: end;
  height: var(--book-height);
  margin: 0;
  padding: 0 1px;
  border: 0;
  background: none;
  box-shadow: none;
}

/* The book in the hand is placed by extra/sortable, in the window and not on the page. */
.shelf > :global(li:not(.lifted)) { position: relative }

/* These are the brass bookends. */
.shelf::before, .shelf::after {
  content: "";
  position: absolute;
  bottom: var(--plank);
  width: 4.5rem;
  height: 8.5rem;
}

.shelf::before {
  right: 100%;
  border-top-left-radius: 100%;
  background: repeating-radial-gradient(ellipse at 100% 100%, #c9a352 0 18%, #8a6a2a 20%);
}

.shelf::after {
  left: 100%;
  border-top-right-radius: 100%;
  background: repeating-radial-gradient(ellipse at 0 100%, #c9a352 0 18%, #8a6a2a 20%);
}

.long .shelf::before, .long .shelf::after { display: none }

/* The handle lies over the whole book. */
.shelf :global(.sortable-handle) {
  position: absolute;
  z-index: 1;
  inset: 0;
  width: auto;
  height: auto;
  margin: 0;
  padding: 0;
  background: none;
  outline-color: var(--highlighter);
}

.shelf :global(.spine) { transition: translate 150ms }
.shelf :global(.sortable-handle:hover + .spine) { translate: 0 -0.25rem }
.shelf :global(.sortable-handle[aria-pressed="true"] + .spine) { translate: 0 -1.5rem }

/* A finger takes a book by its label, which leaves the rest of the spine to scroll by. */
@media (pointer: coarse) {
  .shelf :global(.sortable-handle) { top: calc(48% - var(--more-lines) * 0.65rem) }
}

button.plain {
  position: relative;
  display: flex;
  align-items: end;
  width: 100%;
  height: 100%;
  padding: 0;
  background: none;
  outline-color: var(--highlighter);
  cursor: pointer;
}

button.plain:hover :global(.spine) { translate: 0 -0.25rem }

.slip {
  position: absolute;
  top: -2.7rem;
  left: 8%;
  width: 1.7rem;
  height: 6rem;
  padding-top: 0.2rem;
  background: var(--highlighter);
  color: #8c2416;
  text-align: center;
  rotate: -3deg;
  animation: rise 150ms ease-out;
}

@keyframes rise {
  from { translate: 0 2.5rem }
}

.misplaced :global(.spine) { translate: 0 -0.9rem; outline: 2px solid #ff8f78; outline-offset: -1px }

.place {
  position: absolute;
  top: calc(100% + 2px);
  left: calc(50% - 1rem);
  width: 2rem;
  border-radius: 2px;
  background: #ecd9a8;
  color: #2c1c11;
  font: 700 0.78rem / calc(var(--plank) - 4px) var(--font-sans);
  text-align: center;
}

.misplaced .place { background: #b3301f; color: white }

/* Each book slides from the place where it stood, which may be in another row. */
.sliding { animation: slide 900ms ease-in-out }
.sliding.misplaced { z-index: 1 }
.sliding.misplaced :global(.spine) { translate: none }

@keyframes slide {
  from {
    translate:
      calc((mod(var(--from), var(--columns)) - mod(var(--to), var(--columns))) * 100%)
      calc((round(down, var(--from) / var(--columns), 1) - round(down, var(--to) / var(--columns), 1)) * var(--row));
  }
}

/* On a narrow screen the books wrap onto more shelves, where arrows and bookends make no sense. */
@media (max-width: 60rem) {
  .long { --columns: 6 }
  .long :global(.arrows) { display: none }
}

@media (max-width: 42rem) {
  .bookcase { --columns: 4; --book-height: calc(14rem + var(--more-lines) * 1.25rem); --headroom: 1.9rem; border-width: 0.4rem 0.4rem 0 }
  .bookcase :global(.arrows), .shelf::before, .shelf::after { display: none }
  .slip { top: -1.8rem }
}

@media (prefers-reduced-motion: reduce) {
  .sliding, .slip { animation: none }
}
