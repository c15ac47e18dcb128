.key { display: flex; align-items: center; gap: 6px }
.ramp, .swatch { height: 12px; border-radius: 3px }
.ramp { flex: 1; background: linear-gradient(to right in oklab, var(--palest), var(--deepest)) }
.ramp.gaps { background: linear-gradient(to right in oklab, var(--below), var(--palest), var(--deepest)) }
.swatch { width: 24px; margin-inline-start: 10px; background: var(--hatching); box-shadow: inset 0 0 0 1px var(--border) }
label { font-size: 0.8rem }
