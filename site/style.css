@import "stet/look";

/* The build works out the page's colors from this one. `stet doc PAGE-PARTS.look` has the other settings, and the classes. */
@palette { color: #4b4fc4; gray: warm }

.sign-in { width: 100%; max-width: 24rem; margin-inline: auto }
.signed-out { visibility: hidden }
.sign-in-again { width: 26rem; border: 0; background: none; box-shadow: none }
.sign-in-again[open] { display: grid; gap: 1rem }
.sign-in-again > .row { order: -1 }
.sign-in-again::backdrop { background: var(--background) }

:root { --font-heading: "Iowan Old Style", "Palatino Linotype", Charter, Georgia, serif }

.lobby { padding-block-start: 12vh }
.lobby .brand { display: flex; justify-content: center; align-items: center; gap: .5rem; color: var(--primary-text); font-size: 1.25rem; font-weight: 600 }
.short-form { max-width: 28rem }
.capitalized { text-transform: capitalize }
.picker { display: grid; gap: .375rem }
.chip-name { flex: 0 1 auto; min-width: 0; white-space: normal; overflow-wrap: anywhere; text-align: start }
.columns { align-items: start; column-gap: 2.5rem }
.words { white-space: pre-wrap; overflow-wrap: anywhere }
.words var { padding-inline: .15em; border-radius: .25em; background: color-mix(in oklab, currentColor 12%, transparent); font-style: normal }
.two-lines { display: grid; flex: 1; justify-items: start; min-width: 0; color: inherit; text-decoration: none; overflow-wrap: anywhere }
.two-lines small { color: var(--muted-foreground); font-weight: 400 }
a.two-lines:hover { color: var(--primary-text) }
.original { font-family: var(--font-heading); font-size: 1.5rem; line-height: 1.3 }
dialog { --code-min-height: 12rem; --code-max-height: 40vh }
