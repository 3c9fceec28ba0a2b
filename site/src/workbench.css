.choices { display: grid; grid-template-columns: repeat(auto-fill, minmax(15rem, 1fr)); gap: 1rem }
.choices a { color: inherit; text-decoration: none }
.choices a:hover { border-color: var(--primary) }

.workbench { display: grid; grid-template-columns: minmax(0, 1fr); align-items: start; gap: 2.5rem }
@media (min-width: 52rem) {
  .workbench { grid-template-columns: 20rem minmax(0, 1fr) }
  .workbench > aside { order: -1 }
}

.queue { max-height: max(20rem, 100dvh - 20rem); margin: 0; padding: 0; overflow: auto; list-style: none }
.queue a { display: flex; align-items: center; gap: .5rem; padding: .625rem .75rem; border-radius: var(--radius); color: inherit; text-decoration: none; outline-offset: -2px }
.queue a:hover { background: var(--muted) }
.queue a[aria-current] { background: var(--selected) }
.queue strong { font-weight: 500 }
