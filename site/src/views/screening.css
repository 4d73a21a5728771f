.screening { width: min(860px, 100vw - 24px); max-width: none }
.screens { display: grid; grid-template-columns: repeat(auto-fit, minmax(min(280px, 100%), 1fr)); gap: 16px; margin-block: 14px }

figure { min-width: 0; margin: 0 }
.picture { position: relative; aspect-ratio: 16 / 9; overflow: hidden; border-radius: 8px; background: black }
.slate { position: absolute; top: 10px; left: 12px; color: var(--paused-text); font-weight: 600 }

figcaption { display: flex; justify-content: space-between; gap: 8px; margin-top: 6px; color: var(--muted-foreground) }
figcaption b { color: var(--shot); overflow-wrap: anywhere }
figcaption span { flex: none }
