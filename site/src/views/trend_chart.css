select { width: auto }
.older { --series: var(--muted-foreground) }
.newer { --series: var(--line) }
.older, .newer { stroke-width: 2 }
.left-out { --series: var(--below) }
.too-small { --series: color-mix(in oklab, var(--muted-foreground) 40%, var(--card)) }
.decisive { --series: var(--foreground) }
#trend span.decisive::before { background: none; box-shadow: 0 0 0 1.5px var(--series) }
.faded { opacity: 0.36 }
