#log-messages { display: grid; gap: 8px }

/* It stays on the page while it's empty, so that a screen reader hears what's put in it. */
#log-messages:empty { position: absolute }

.alert { display: flex; align-items: center; gap: 10px; padding: 8px 14px; border-radius: 12px }
.alert:not(.danger) { border: 1px solid var(--border); background: var(--card) }
p { margin: 0; overflow-wrap: anywhere }
#refusal { flex: 1 }
