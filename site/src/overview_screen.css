.place { width: 1.25rem; color: var(--muted-foreground); font-family: var(--font-heading); font-size: 1.25rem }
.list strong { font-weight: 500 }

.effect { display: grid; align-self: center; flex: none; gap: .3rem; width: min(15rem, 45%) }
.bar { display: flex; height: .5rem; overflow: hidden; border-radius: 1rem; background: light-dark(#f0c574, #9a7429) }
.bar.track { background: var(--accent) }
.bar > span { background: var(--success-mark) }

.cell { display: flex; justify-content: space-between; align-items: center; gap: .75rem; padding: .25rem .625rem; border-radius: .375rem; background: var(--warning-soft); color: var(--warning); text-decoration: none }
.cell.untranslated { background: var(--secondary); color: var(--foreground) }
.cell.whole { background: var(--success-soft); color: var(--success); font-weight: 500 }
.cell:hover { box-shadow: inset 0 0 0 1px currentColor }
