.review { background: radial-gradient(120% 150px at 100% 0, #c9824d33, transparent) var(--panel) }

.total { color: var(--muted-foreground); font-size: 16px; line-height: 1 }
.total strong { color: var(--foreground); font-size: 42px; letter-spacing: -0.02em }
.total.complete strong { color: var(--good) }

.outcome { display: grid; flex: 1; grid-template-columns: minmax(0, 1fr) auto auto; align-items: center; gap: 3px 8px }
h3 { margin: 0; overflow: hidden; font-size: 14px; text-overflow: ellipsis; white-space: nowrap }

.outcome > button { width: 24px; height: 24px; min-height: 0; min-width: 0; color: var(--muted-foreground) }

.count { color: var(--muted-foreground) }
.count b { color: var(--shot) }
.count :global(svg) { margin-right: 4px; color: var(--shot) }

.bar { position: relative; grid-column: 1 / -1; height: 7px; overflow: hidden; border-radius: 4px; background: var(--edge) }
.bar > div { position: absolute; inset-block: 0; transition: width 0.15s }
.ready { background: var(--shot) }
.simulated { background: repeating-linear-gradient(120deg, var(--shot) 0 1.5px, transparent 1.5px 5px); opacity: 0.7 }

.head-start, .later, .verdict { grid-column: 1 / -1; color: var(--muted-foreground); font-size: 12px }

.review :global(ul:not(:has(li))) { display: none }
