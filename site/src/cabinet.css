.cabinet { width: min(48rem, 100vw - 1.5rem); max-width: none }
header { display: flex; gap: 0.75rem; align-items: center; margin: 0 }
h2 { margin-inline-end: auto; font-size: 1.6rem }
h3 { font-size: 1.25rem }
p { margin: 0; color: var(--mist) }
.total { color: var(--gold) }

.shelves { display: grid; grid-template-columns: repeat(auto-fill, minmax(min(8.75rem, 45%), 1fr)); gap: 0.6rem; margin: 1rem 0 1.25rem; padding: 0; list-style: none }
li { display: grid; margin: 0 }
.shelf { display: grid; gap: 0.2rem; justify-items: center; padding: 0.7rem 0.3rem; border: 1px solid var(--hairline); border-radius: 12px; background: linear-gradient(150deg, #8fd8ff17, #9d8fff0a); color: inherit; text-align: center; text-decoration: none }
.shelf:hover { background: #a9dcff24 }
.shelf[aria-current] { border-color: var(--gold) }
strong { font: 1rem var(--font-heading) }
small { color: var(--mist) }

.exhibit { color: #a9dcff55 }
.exhibit :global(svg) { display: block; width: 2.4rem; height: 2.4rem; stroke-width: 1.3 }
.opened .exhibit { color: var(--gold-light); filter: drop-shadow(0 0 9px var(--gold)) }

.orders { display: flex; flex-wrap: wrap; gap: 0.5rem; margin-top: 0.7rem }
