.dial-controls { position: absolute; inset-inline: 0; translate: 0 -50%; display: flex; direction: ltr; gap: 5%; align-items: center; justify-content: center }

.handle { width: var(--dial-width); aspect-ratio: 1; border-radius: 50%; cursor: grab; touch-action: none; transition: box-shadow 200ms }
.handle:hover, .handle.held { box-shadow: 0 0 28px #e9bb5866 }
.handle.held { cursor: grabbing }

button { width: 3.25rem; height: 3.25rem; padding: 0; border: 1.5px solid #e9bb5899; border-radius: 50%; background: #0d1730; color: var(--gold-light); touch-action: manipulation }
button:hover { background: #27345a }
button :global(svg) { width: 1.4rem; height: 1.4rem }
