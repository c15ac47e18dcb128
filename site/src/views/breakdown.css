section { display: grid; align-content: space-between; padding-inline: 10px; padding-bottom: 6px }

.line {
  display: grid;
  grid-template-columns: 6.6rem 1fr 1fr;
  align-items: center;
  gap: 12px;
  width: 100%;
  padding: 3px 6px;
  border-radius: 6px;
  text-align: start;
  white-space: nowrap;
}

button.line { padding-bottom: 6px; font-size: 0.82rem }
button.line:hover { background: var(--muted) }
button.line[aria-pressed="true"] { background: var(--selected); box-shadow: inset 0 0 0 1px var(--ring); font-weight: 600 }

.group { white-space: normal; overflow-wrap: anywhere }
.bar { display: grid; gap: 1px }
.share { --fill: var(--input) }
.returned { --fill: var(--line) }
.figure { font-size: 0.76rem; font-variant-numeric: tabular-nums; line-height: 1.3 }
.track { position: relative; height: 7px; border-radius: 2px; background: var(--secondary) }
.fill { position: absolute; inset-block: 0; left: 0; border-radius: 2px; background: var(--fill); transition: width 0.25s }
.tick { position: absolute; inset-block: -2px; width: 2px; margin-left: -1px; background: var(--foreground); transition: left 0.25s }

/* This keeps its room while there are no ticks, so that a selection doesn't move the bars. */
.tick-key { min-height: 1lh; padding-inline: 6px }
.tick-key > span::before { content: ""; display: inline-block; width: 2px; height: 11px; margin-inline-end: 6px; background: var(--foreground); vertical-align: -1px }
