/* The names stay put as the rest scrolls, so the padding keeps a focused cell out from under them.
   It reaches to the end of "Month 1", since the browser won't scroll to a figure that partly shows. */
.scroller {
  --name-width: 3.5rem;
  --size-width: 3rem;
  --month-width: 3.25rem;
  overflow-x: auto;
  scroll-padding-inline-start: calc(var(--name-width) + var(--size-width) + var(--month-width));
}

table {
  width: 100%;
  min-width: calc(120px + var(--month-width) + var(--ages) * 30px);
  max-width: calc(180px + var(--month-width) + var(--ages) * 70px);
  table-layout: fixed;
  border-collapse: separate;
  border-spacing: 0;
  font-size: 0.76rem;
  font-variant-numeric: tabular-nums;
  user-select: none;
}

th, td { height: auto; padding: 1px; border: 0; background: none; font-size: inherit; text-align: center; vertical-align: middle; white-space: nowrap }
th { color: var(--muted-foreground); font-weight: 500 }
tr { background: none }

.name { width: var(--name-width); padding-inline: 4px; text-align: start }
.size { width: var(--size-width); padding-inline-end: 6px; color: var(--muted-foreground); text-align: end }
.month { width: var(--month-width) }
.handle { width: 1.6rem }
.axis-titles td { color: var(--muted-foreground); text-align: start }
.overall > * { padding-block: 3px; color: var(--foreground); font-weight: 700 }

.cell, .heading, .month-figure {
  display: grid;
  place-content: center;
  width: 100%;
  height: clamp(22px, 2.9vh, 30px);
  min-height: 0;
  padding: 0;
  border-radius: 4px;
  font: inherit;
  outline-offset: -2px;
  transition: background-color 0.25s, opacity 0.15s;
}

.name .heading { justify-content: start; padding-inline-start: 4px }
.name:has(.heading) { position: sticky; left: 0; z-index: 1; padding-inline: 0; background: var(--card) }
.heading { color: var(--muted-foreground) }
.heading.blamed { box-shadow: inset 0 0 0 1.5px var(--axis); color: var(--axis); font-weight: 650 }
.heading.hinted { background: color-mix(in oklab, var(--axis) 16%, transparent); color: var(--axis) }
.heading[aria-pressed="true"] { background: var(--axis); color: var(--card) }

.cell { background: color-mix(in oklab, var(--muted) 70%, transparent) }
.cell.rate { background: color-mix(in oklab, var(--deepest) calc(var(--heat) * 100%), var(--palest)) }
.cell.below { --deepest: var(--below) }
.cell.under-way { background: var(--hatching); box-shadow: inset 0 0 0 1px var(--border) }
.cell.marked { box-shadow: inset 0 -2px 0 var(--axis) }
.cell.faded { opacity: 0.36 }
.cell.hinted { box-shadow: inset 0 0 0 1px var(--foreground) }
.cell.faded.hinted { opacity: 0.7 }

/* It's an outlined pill with no shading, so that it isn't read as an age. */
.month-figure { border-radius: 15px; box-shadow: inset 0 0 0 1px var(--border); font-weight: 650; cursor: default }
.month-figure:not(:empty) { box-shadow: inset 0 0 0 1px var(--muted-foreground) }
.month-figure.unfinished { background: var(--hatching) }
.overall > .month { padding-block: 1px }

/* In a long triangle the ages stay put too, and the padding keeps the focus out from under them. */
.long { max-height: 70vh; scroll-padding-block-start: 64px }
.long thead tr:last-child > * { position: sticky; top: 0; z-index: 2; background: var(--card) }
.long thead tr:last-child > .name { left: 0; z-index: 3 }
.long .overall .name { position: sticky; left: 0; background: var(--card) }

/* From this width on, a story's cells narrow a little so that it never has to scroll. */
@media (min-width: 701px) {
  .scroller:not(.long) table { min-width: 0 }
}

/* On a phone, the hint to scroll would be out of sight at the end of its line. */
@media (max-width: 420px) {
  .axis-titles span { display: block }
}

@media (pointer: coarse) {
  .cell, .heading, .month-figure { height: 30px }
}
