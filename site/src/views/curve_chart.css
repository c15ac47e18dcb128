header { min-height: 32px }
.overall { --series: var(--input); stroke-width: 1.5; stroke-dasharray: 3 4 }
.selected { --series: var(--line); stroke-width: 2.5 }
