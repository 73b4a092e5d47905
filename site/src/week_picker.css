.week-picker {
  display: grid;
  grid-template-columns: auto repeat(7, minmax(0, 1fr));
  gap: 1px 4px;
  user-select: none;
}
.week-picker button { min-width: 0; min-height: 0; height: 1.45rem; padding: 0; border-radius: 3px }
.week-picker .day { height: 1.9rem; font-size: .85rem; font-weight: 600; text-align: center }
.week-picker .time {
  padding-inline: 2px 6px;
  color: var(--muted-foreground);
  font-size: .75rem;
  font-variant-numeric: tabular-nums;
}
.week-picker .hour { display: flex; gap: 0; align-items: stretch; overflow: hidden; background: var(--secondary) }
.week-picker .hour[aria-disabled=true] { background: var(--muted); opacity: 1; cursor: default }
.week-picker .hour:not([aria-disabled=true]):hover,
.week-picker .dragged { outline: 2px solid var(--foreground); outline-offset: -1px }
.day:hover, .time:hover { background: var(--accent) }
@media (pointer: coarse) { .week-picker button { height: 2rem } }
