.victory { display: grid; gap: 0.6rem; justify-items: center; padding: 1.6rem 1rem; border: 1px solid #e9bb5877; border-radius: 14px; outline: none; background: radial-gradient(90% 100% at 50% 0, #e9bb582b, #060c1c99); text-align: center }
.award { font-size: 2.4rem; line-height: 1; filter: drop-shadow(0 0 12px #e9bb5877) }
h3 { color: var(--gold-light); font-size: 1.5rem }
p { margin: 0 0 0.5rem; color: var(--mist) }

@media (prefers-reduced-motion: no-preference) {
  .victory { animation: arrive 500ms ease-out }
  .award { animation: shine 600ms 500ms cubic-bezier(0.3, 1.6, 0.6, 1) backwards }
}

@keyframes arrive { from { opacity: 0 } }
@keyframes shine { from { opacity: 0; scale: 0.3 } }
