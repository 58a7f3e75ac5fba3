.handbook { display: grid; gap: 1rem; margin-top: 1.25rem; outline: none; scroll-margin: 1rem }
.handbook > p { max-width: 50rem; margin: -0.5rem 0 0 }

ol { display: grid; margin: 0; padding: 0; list-style: none }
li { margin: 0 }

.anatomy { grid-template-columns: repeat(15, minmax(0, 1fr)); gap: 0.75rem 0.3rem; text-align: center }
.anatomy li { display: grid; align-content: start; color: light-dark(oklch(42% 0.11 var(--hue)), oklch(82% 0.1 var(--hue))) }
.anatomy span { margin-top: 0.25rem; font-size: 0.9rem; font-weight: 600 }
.anatomy small { padding-inline: 0.25rem; color: var(--muted-foreground); font-size: 0.78rem }

.anatomy b {
  padding-block: 0.4rem;
  border-bottom: 3px solid;
  border-radius: 6px 6px 0 0;
  background: oklch(70% 0.11 var(--hue) / 16%);
  font: 600 1.35rem var(--font-label);
}

.read-letters { --hue: 160 }
.read-whole { --hue: 255 }
.read-decimal { --hue: 35 }

.rules { grid-template-columns: repeat(auto-fill, minmax(min(18rem, 100%), 1fr)); gap: 0.9rem }
.rules > li { display: grid; grid-row: span 4; grid-template-rows: subgrid }
.rules h3 { font-size: 1.05rem }
.rules p { font-size: 0.9rem }
.examples { display: grid; align-content: start }

@media (max-width: 68rem) {
  .anatomy { grid-template-columns: repeat(9, minmax(0, 1fr)) }
}

@media (max-width: 44rem) {
  .anatomy { grid-template-columns: repeat(3, minmax(0, 1fr)) }
}
