.scroller { overflow-x: auto }

table {
  width: 100%;
  min-width: 660px;
  table-layout: fixed;
  border-collapse: separate;
  border-spacing: 0;
  font-size: 0.76rem;
  font-variant-numeric: tabular-nums;
  user-select: none;
}

th, td { height: auto; padding: 1px; border: 0; background: none; font-size: inherit; text-align: center; white-space: nowrap }
th { color: var(--muted-foreground); font-weight: 500 }
tr { background: none }

.name { width: 3.5rem; padding-inline: 4px; text-align: start }
.size { width: 3rem; padding-inline-end: 6px; color: var(--muted-foreground); text-align: end }
.axis-titles td { color: var(--muted-foreground); text-align: start }
.overall > * { padding-block: 3px; color: var(--foreground); font-weight: 700 }

.rate, .under-way, .to-come { height: clamp(22px, 2.9vh, 30px); align-content: center; border-radius: 4px }
.rate { background: color-mix(in oklab, var(--warm) calc(var(--heat) * 100%), var(--cool)) }
.under-way { background: var(--hatching); box-shadow: inset 0 0 0 1px var(--border) }
.to-come { background: var(--muted) }
