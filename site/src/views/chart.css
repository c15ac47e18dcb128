/* A series sets --series, which colors its lines, its dots and its entry in the legend. */
.chart { padding: 8px 0 26px 34px }
svg { display: block; width: 100%; height: 190px; overflow: visible }

text { fill: var(--muted-foreground); font-size: 11px; text-anchor: middle }
.level { text-anchor: end }
line { stroke: var(--series); stroke-linecap: round }
.rule { stroke: var(--border) }
circle { fill: var(--series); stroke: var(--card); stroke-width: 1.5 }
circle:hover { r: 6px }
.ring { fill: none; stroke: var(--series); pointer-events: none }
.unfinished { --series: var(--secondary); fill: var(--series) }

.legend { display: flex; flex-wrap: wrap; gap: 2px 14px; margin-bottom: 6px }
.legend > :global(span)::before { content: ""; display: inline-block; width: 9px; height: 9px; margin-inline-end: 5px; border-radius: 50%; background: var(--series) }
.legend > span.unfinished::before { border-radius: 2px; box-shadow: 0 0 0 1px var(--border) }

.crowded { container-type: inline-size }

@container (max-width: 30rem) {
  circle:not(.ring, :hover) { r: 2.5px; stroke-width: 0.5 }
}
