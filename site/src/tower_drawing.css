.facade {
  display: grid;
  gap: 6px;
  padding: 14px 12px;
  overflow-x: auto;
  border-top: 10px solid var(--wall-edge);
  border-radius: var(--radius) var(--radius) 0 0;
  background: var(--wall);
}
.floor { display: grid; grid-auto-flow: column; grid-auto-columns: minmax(3.5rem, 1fr); gap: 6px }
.window {
  display: flex;
  gap: .5rem;
  align-items: center;
  justify-content: start;
  min-width: 0;
  height: 2.1rem;
  padding: 0 .5rem;
  border-radius: 4px;
  background: var(--window);
  color: var(--window-ink);
  font-size: .8rem;
}
.window:hover { outline: 2px solid var(--lamp) }
.window b { font-weight: 500; font-variant-numeric: tabular-nums }
.window span { overflow: hidden; text-overflow: ellipsis; white-space: nowrap }
.window i { margin-inline-start: auto; font-style: normal; font-weight: 700 }
.lit { background: var(--lamp); color: var(--lamp-ink) }
.lit b { font-weight: 700 }
@media (width < 40rem) { .window span { display: none } }
