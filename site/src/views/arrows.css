.arrows {
  position: absolute;
  inset: 0 0.5rem auto;
  width: calc(100% - 1rem);
  max-width: var(--shelf-width);
  height: 5.6rem;
  margin-inline: auto;
  /* An arrow to either end of the shelf has half its head past the books. */
  overflow: visible;
}

.shaft { fill: none; stroke: #ff8f78; stroke-width: 2.5; vector-effect: non-scaling-stroke }
.head { fill: #ff8f78 }
