.problem {
  display: grid;
  grid-template-columns: minmax(0, 1fr) auto;
  align-items: baseline;
  gap: 2px 10px;
  padding-top: 9px;
  border-top: 1px solid var(--edge);
  font-size: 12px;
  overflow-wrap: anywhere;
}

h3 { margin: 0; color: var(--paused-text); font-size: 13px; text-wrap: wrap }
.starving h3 { color: var(--starved) }
.spare h3 { color: var(--foreground) }
.problem p { grid-column: 1 / -1; color: var(--muted-foreground) }
button { font-size: 12px }
