.tool :global(svg) { color: var(--axis) }
label { font-size: 0.8rem }
