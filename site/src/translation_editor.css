textarea { font-size: 1.125rem }
footer { align-items: center }

.rewrite { display: grid; gap: .5rem; padding: .875rem 1rem; border-radius: var(--radius); background: var(--warning-soft) }
.rewrite > strong { color: var(--warning) }

.contexts { display: grid; grid-template-columns: repeat(auto-fill, minmax(min(11rem, 44%), 1fr)); gap: 1rem }
.contexts figure { display: grid; grid-row: span 2; grid-template: subgrid / minmax(0, 1fr); row-gap: .375rem; margin: 0 }
