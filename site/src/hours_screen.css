.hours-form {
  display: grid;
  grid-template: "brushes canvas" auto "introduction canvas" auto "save canvas" 1fr / 21rem minmax(0, 1fr);
  gap: 1.25rem 2rem;
  align-items: start;
  max-width: none;
}
.brushes { grid-area: brushes; display: grid; gap: .5rem }
.canvas { grid-area: canvas }
.introduction { grid-area: introduction }
.save-bar { grid-area: save }

.brush {
  display: grid;
  grid-template-columns: auto 1fr auto;
  gap: .2rem .7rem;
  align-items: center;
  height: auto;
  padding: .8rem;
  border: 1px solid var(--border);
  border-radius: var(--radius);
  background: var(--card);
  text-align: start;
  white-space: normal;
}
.brush[aria-pressed=true] { border-color: var(--ring); box-shadow: 0 0 0 1px var(--ring) }
.brush small { grid-column: 2 / -1; white-space: pre-line }
.brush small, .count { color: var(--muted-foreground); font-size: .85rem }

@media (width < 56rem) {
  .hours-form { display: flex; flex-direction: column; align-items: stretch }
  .brushes { grid-template-columns: repeat(3, 1fr) }
  .brush { grid-template-columns: 1fr; justify-items: center; padding: .6rem .3rem; font-size: .85rem; text-align: center }
  .brush small { display: none }
  .canvas { padding: .75rem .5rem }
}
