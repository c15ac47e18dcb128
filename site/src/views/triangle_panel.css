.tool :global(svg) { color: var(--axis) }
h2 { overflow-wrap: anywhere }
label { font-size: 0.8rem }

section { position: relative }
.corner { display: grid; gap: 10px; margin-top: 10px }

/* Where there's room, this sits in the corner that the triangle leaves empty. A shorter
   triangle leaves too little, and a longer one scrolls. */
@media (min-width: 760px) {
  .corner:not(.tucked) { grid-template-columns: minmax(0, 1fr) 20rem; column-gap: 16px; align-items: center }
  .corner:not(.tucked) > :global(#readout) { grid-row: span 2 }
  .tucked { position: absolute; inset: auto 16px 16px auto; width: min(36%, 20rem) }
}
