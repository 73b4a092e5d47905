.reminders { display: grid; grid-template-columns: repeat(auto-fit, minmax(14rem, 1fr)); gap: .75rem }
.reminder { display: flex; gap: .65rem; align-items: center }
.fill { grid-auto-flow: column; place-content: center }

.calendar { display: grid; grid-template-columns: auto repeat(7, minmax(0, 1fr)); gap: 1px 3px }
.day { padding-bottom: .3rem; color: var(--muted-foreground); font-size: .8rem; text-align: center }
.today { color: var(--foreground); font-weight: 700 }
.time { padding-inline-end: .3rem; color: var(--muted-foreground); font-size: .7rem; line-height: 1 }
.hour { display: flex; height: 1.05rem; overflow: hidden; border-radius: 2px; background: var(--secondary) }
.now { outline: 2px solid var(--foreground) }

.legend { display: grid; gap: .35rem; margin: 0; padding: 0; font-size: .85rem; list-style: none }
.legend li { display: flex; gap: .5rem; align-items: center }
.legend .fill { flex: none; width: 2.2rem; height: 1.1rem; border-radius: 2px }
