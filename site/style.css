@import "stet/look";

@palette { color: #1f6049; gray: warm }

:root {
  --font-size: 16px;
  --font-heading: "Iowan Old Style", "Palatino Linotype", Palatino, Georgia, "Liberation Serif", serif;
  --font-label: ui-monospace, Menlo, Consolas, "DejaVu Sans Mono", monospace;
  --highlighter: #ffdf70;
  --paper: light-dark(#fffdf7, #221f1b);
  --rule-line: light-dark(#d3c6aa, #474036);
  --red-ink: light-dark(#b3301f, #ff9c8a);
}

html, body { background: light-dark(#f6f0e3, #161412) }

main {
  display: grid;
  grid-template-columns: minmax(0, 1fr);
  gap: 1.25rem;
  max-width: 74rem;
  margin-inline: auto;
  padding: 1.25rem clamp(0.75rem, 3vw, 2rem) 3rem;
}

h1, h2, h3 { font-family: var(--font-heading) }
h1 { font-size: clamp(1.7rem, 4vw, 2.3rem) }
h2 { font-size: 1.6rem }
h3 { font-size: 1.25rem }

/* The look's gray buttons get lost on this paper. */
main button:not(.primary, .danger, .ghost, .link, .plain, .sortable-handle, [role="tab"]) {
  background: var(--paper);
  box-shadow: inset 0 0 0 1px var(--rule-line);

  &:hover:enabled { box-shadow: inset 0 0 0 1px var(--primary-text) }
}

.masthead {
  display: flex;
  flex-wrap: wrap;
  align-items: end;
  justify-content: space-between;
  gap: 0.5rem 2rem;
  border-bottom: 1px solid var(--rule-line);
}

[role="tablist"] { margin: 0; border: 0; box-shadow: none }
[role="tab"] { height: auto; padding: 0.6rem 0.9rem; font: 600 1.2rem var(--font-heading) }
[role="tabpanel"] { margin: 0; padding: 0 }
.masthead hgroup { padding-bottom: 0.6rem }

/* Rules and corrections are written on catalog cards, which have a red line under the heading. */
.index-card {
  display: flex;
  flex-direction: column;
  gap: 0.55rem;
  padding: 0.8rem 1rem 1rem;
  border: 1px solid var(--border);
  border-radius: 5px;
  background: var(--paper);
  box-shadow: 0 2px 5px -2px #0003;
}

.index-card > h3 {
  margin-inline: -1rem;
  padding: 0 1rem 0.55rem;
  border-bottom: 1px solid light-dark(#e5a79c, #7a4238);
}

.index-card > p { margin: 0 }
.index-card > footer { display: flex; align-items: center; justify-content: space-between; gap: 0.5rem }
.index-card > footer button { flex: none }

/* A warning quotes a link's text, which mustn't push its Dismiss button off the screen. */
.toast > :not(button) { max-height: 40vh; overflow-y: auto; overflow-wrap: anywhere }
