.caution { display: grid; gap: .5rem; padding: .85rem 1rem; border-left: 4px solid var(--caution) }
.caution > * { margin: 0 }
.caution > .badge { justify-self: start }
