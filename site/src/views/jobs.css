.jobs { grid-column: 1 / -1 }
.job { color: var(--shot); font-weight: 600; white-space: normal; overflow-wrap: anywhere }
.lost { color: var(--muted-foreground) }
.starved { color: var(--starved) }
.paused { color: var(--paused-text) }
.jobs :global(td) { padding-block: 4px; white-space: nowrap }
