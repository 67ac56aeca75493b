.help { width: min(38rem, 100vw - 1.5rem); max-width: none }
header { display: flex; align-items: center; justify-content: space-between; margin: 0 }
h2 { font-size: 1.6rem }
h3 { margin-top: 0.9rem; color: var(--gold-light); font-size: 1.15rem }
p, ul { margin: 0.25rem 0 0; color: var(--mist); line-height: 1.5 }
strong { color: white }
