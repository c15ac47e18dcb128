.tool :global(svg) { color: var(--axis) }
label { font-size: 0.8rem }

section { position: relative }
.corner { display: grid; gap: 10px; margin-top: 10px }

/* Where there's room, this sits in the corner that the triangle leaves empty. */
@media (min-width: 760px) {
  .corner { position: absolute; inset: auto 16px 16px auto; width: min(36%, 20rem) }
}
