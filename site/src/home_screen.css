.home { display: grid; grid-template-columns: minmax(0, 3fr) minmax(0, 2fr); gap: 2rem; align-items: start }

/* The gaps between the rooms are the tower's floors and walls. */
.slice { display: grid; gap: 10px; padding: 10px; border-radius: var(--radius); background: var(--wall) }
.room { display: grid; gap: .9rem; padding: 1.1rem 1.25rem; border-radius: 4px; background: var(--card) }
.room > :global(*), .room :global(p) { margin-block: 0 }
.ours { background: light-dark(#fff1cf, #3d3320) }
.unlit { background: var(--window); color: var(--window-ink) }

@media (width < 60rem) {
  .home { grid-template-columns: minmax(0, 1fr) }
  .slice { gap: 6px; padding: 6px }
  .room { padding: .9rem .75rem }
}
