textarea { font-size: 1.125rem }
footer { align-items: center }

.rewrite { display: grid; gap: .5rem; padding: .875rem 1rem; border-radius: var(--radius); background: var(--warning-soft) }
.rewrite > strong { color: var(--warning) }

.contexts { display: flex; gap: 1rem; padding-block-end: 1rem; overflow-x: auto }
.contexts figure { display: grid; flex: none; grid-template: auto 1fr / 12.5rem; gap: .375rem; margin: 0 }
.contexts figcaption { overflow: hidden; text-overflow: ellipsis; white-space: nowrap }
