.beside-phone { display: flex; flex-wrap: wrap; justify-content: center; gap: 2rem 3rem }
.beside-phone > figure { display: grid; align-content: start; gap: .75rem; width: 17rem; margin: 0; text-align: center }
.beside-phone > .columns { flex: 1 1 20rem; min-width: 0 }

.steps { margin: 0; padding: 0 .5rem; list-style: none }
.steps > li { position: relative; display: grid; gap: .5rem; padding: 0 0 1.5rem 1.25rem; border-left: 2px solid var(--border) }
.steps > li:last-child { border-color: transparent }
.steps > li::before { content: ""; position: absolute; top: 0; left: calc(-.5rem - 1px); width: 1rem; height: 1rem; border: 2px solid var(--muted-foreground); border-radius: 50%; background: var(--background) }
.steps > .shown::before { border-color: var(--success); background: var(--success) }
.lack { display: flex; align-items: baseline; gap: .5rem; margin: 0; overflow-wrap: anywhere }
