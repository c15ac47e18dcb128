#readout { display: grid; align-content: center; gap: 2px; min-height: 6.4rem; padding: 8px 14px; border-radius: 10px; background: var(--muted) }
p { margin: 0 }
