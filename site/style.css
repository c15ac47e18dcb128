@import "stet/look";

@palette { color: #0f766e; gray: warm }

:root {
  --font-size: 14px;
  --font-heading: "Iowan Old Style", Charter, "Bitstream Charter", Georgia, serif;
  --line: light-dark(#0f8a80, #3cc7b8);
  --paper: light-dark(#f6f4ee, #121110);

  /* A cell's color is mixed from these. */
  --palest: light-dark(#f7f7e9, #1c2322);
  --deepest: light-dark(#1fa79b, #0b7f76);
  --below: light-dark(#f0804f, #b04a1e);
  --hatching: repeating-linear-gradient(135deg, var(--accent) 0 2.83px, transparent 2.83px 5.66px);
}

html, body { background: var(--paper) }

/* Each way of slicing the triangle has one color throughout the page. */
.axis-cohort { --axis: light-dark(#6d3fc9, #bfa3ff) }
.axis-age { --axis: light-dark(#9a5b00, #f2b94f) }
.axis-week { --axis: light-dark(#c22a52, #ff8fa9) }

.panel {
  min-width: 0;
  padding: 14px 16px;
  border: 1px solid var(--border);
  border-radius: 12px;
  background: var(--card);
}

.panel h2:not(dialog h2) { margin: 0; font-size: 1.1rem }
.panel > header { display: flex; flex-wrap: wrap; align-items: center; gap: 8px 16px; margin-bottom: 10px }
.panel > header > :first-child { margin-inline-end: auto }

.caption { margin: 0; color: var(--muted-foreground); font-size: 0.78rem; line-height: 1.4 }

dialog.roomy { width: min(38rem, 100vw - 1rem); max-width: none }
