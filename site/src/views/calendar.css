#calendar {
  position: relative;
  height: clamp(var(--machines) * 19px, 100dvh - 440px, var(--machines) * 44px);
  background: linear-gradient(var(--grid-line) 1px, transparent 0) 0 0 / 100% calc(100% / var(--machines)) var(--well);
  user-select: none;
}

.machine-numbers { display: grid; grid-auto-rows: 1fr; align-items: center; line-height: 1 }

.block {
  --cell: color-mix(in oklab, var(--shot) 62%, var(--well));
  position: absolute;
  margin-block: 1px;
  border-radius: 4px;
  background: color-mix(in oklab, var(--shot) 13%, var(--well));
  box-shadow: 0 0 0 1px color-mix(in oklab, var(--shot) 55%, var(--well));
}

.block.simulation { --cell: color-mix(in oklab, var(--shot) 70%, white); border-radius: 9px }

.name {
  position: absolute;
  top: 1px;
  left: 4px;
  max-width: calc(100% - 8px);
  padding: 0 6px;
  overflow: hidden;
  border-radius: 8px;
  background: #070d1ad9;
  color: #f1f6ff;
  font-size: 11px;
  line-height: 15px;
  text-overflow: ellipsis;
  white-space: nowrap;
  pointer-events: none;
}

.name b { color: var(--shot) }
