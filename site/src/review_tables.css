.stats { grid-template-columns: repeat(auto-fit, minmax(5.5rem, 1fr)); gap: 1rem }
code { overflow-wrap: anywhere }

.both { display: grid; grid-template-columns: repeat(auto-fit, minmax(9rem, 1fr)); gap: .25rem 1rem; margin: 0 }
.both dt { color: var(--muted-foreground); font-size: .8125rem; font-weight: 400 }
.both dd { margin: 0 }
