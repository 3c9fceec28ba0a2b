.gallery { display: grid; grid-template-columns: repeat(auto-fill, minmax(min(13rem, 44%), 1fr)); gap: 2rem clamp(.75rem, 3vw, 2rem) }
.gallery > a { display: grid; grid-row: span 2; grid-template: subgrid / minmax(0, 1fr); row-gap: .625rem; color: inherit; text-decoration: none }
.gallery > a:hover h2 { color: var(--primary-text); text-decoration: underline }
.gallery h2 { margin: 0; font-size: 1.0625rem; overflow-wrap: anywhere }
.gallery :global(.status) { white-space: normal }
