select { width: auto }
.older { --series: var(--muted-foreground) }
.newer { --series: var(--line) }
.older, .newer { stroke-width: 2 }
.left-out { --series: var(--below) }
.faded { opacity: 0.36 }
