.trade { display: grid; grid-template-columns: repeat(auto-fit, minmax(14rem, 1fr)); gap: .75rem }
.gets, .gives { display: grid; gap: .35rem; align-content: start }
h4 { color: var(--muted-foreground); font-size: .85rem; font-weight: 500 }
.part { display: flex; gap: .65rem; align-items: center; padding: .55rem .7rem; border-radius: var(--radius); background: var(--soft) }
.part p { margin: 0 }
.caption { font-size: .85rem }
