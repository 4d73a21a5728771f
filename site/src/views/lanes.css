.lanes { position: absolute; inset: 0; width: 100%; height: 100%; border-radius: inherit; pointer-events: none }

.mark-working { stroke: var(--cell, #6f8bb0); stroke-width: 0.8 }
.mark-starved { stroke: var(--starved); stroke-width: 0.2 }
.mark-paused { stroke: var(--paused); stroke-width: 0.5 }
.mark-spare { stroke: var(--spare); stroke-width: 0.1 }

.legend {
  display: flex;
  flex-wrap: wrap;
  gap: 2px 16px;
  margin: 6px 0 0;
  padding: 0;
  font-size: 12px;
  color: var(--muted-foreground);
}

.legend li { display: flex; align-items: center; gap: 6px; margin: 0 }
.legend svg { width: 18px; height: 16px }
