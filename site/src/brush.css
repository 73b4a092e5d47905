.brush {
  display: grid;
  grid-template-columns: auto 1fr auto;
  gap: .2rem .7rem;
  align-items: center;
  height: auto;
  padding: .7rem .8rem;
  border: 1px solid var(--border);
  border-radius: var(--radius);
  background: var(--card);
  text-align: start;
  white-space: normal;
}
.brush[aria-pressed=true] { border-color: var(--ring); box-shadow: 0 0 0 1px var(--ring) }
small { grid-column: 2 / -1; white-space: pre-line }
small, .count { color: var(--muted-foreground); font-size: .85rem }

@media (width < 56rem) {
  .brush { grid-template: auto 1fr auto / 1fr; justify-items: center; padding: .6rem .3rem; font-size: .85rem; text-align: center }
  small { display: none }
}
