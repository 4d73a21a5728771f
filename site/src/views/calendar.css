#calendar {
  position: relative;
  height: clamp(var(--machines) * 19px, 100dvh - 440px, var(--machines) * 36px);
  background: linear-gradient(var(--grid-line) 1px, transparent 0) 0 0 / 100% calc(100% / var(--machines)) var(--well);
  user-select: none;
}

.machine-numbers { display: grid; grid-auto-rows: 1fr; align-items: center; line-height: 1 }

.block {
  --cell: color-mix(in oklab, var(--shot) 62%, var(--well));
  position: absolute;
  margin-block: 1px;
  border-radius: 4px;
  background: color-mix(in oklab, var(--shot) 13%, var(--well));
  box-shadow: 0 0 0 1px color-mix(in oklab, var(--shot) 55%, var(--well));
}

.block.simulation { --cell: color-mix(in oklab, var(--shot) 70%, white); border-radius: 9px }

.name {
  position: absolute;
  top: 1px;
  left: 4px;
  max-width: calc(100% - 8px);
  padding: 0 6px;
  overflow: hidden;
  border-radius: 8px;
  background: #070d1ad9;
  color: #f1f6ff;
  font-size: 11px;
  line-height: 15px;
  text-overflow: ellipsis;
  white-space: nowrap;
  pointer-events: none;
}

.name b { color: var(--shot) }

#calendar:focus { outline: none }
.block:hover { box-shadow: 0 0 0 1px var(--shot) }
.block.selected { z-index: 1; outline: none; box-shadow: 0 0 0 2px white, 0 4px 16px #000a; touch-action: none }

.grip { position: absolute; display: grid; place-content: center }
.grip-body { inset: 0; cursor: grab }
.grip-left, .grip-right { inset-block: 0; width: min(10px, 35%); cursor: ew-resize }
.grip-upper, .grip-lower { inset-inline: 10px; height: min(9px, 25%); cursor: ns-resize }
.grip-left { left: -2px }
.grip-right { right: -2px }
.grip-upper { top: -1px }
.grip-lower { bottom: -1px }
.grip-corner { right: -2px; bottom: -1px; width: min(12px, 35%); height: min(12px, 30%); cursor: nwse-resize }

/* The edges show a small handle, so that it's plain they can be pulled. */
.grip::after { border-radius: 2px; background: white; box-shadow: 0 0 0 1px #0008; opacity: 0 }
.grip-left::after, .grip-right::after { width: 4px; height: 11px; content: "" }
.grip-upper::after, .grip-lower::after { width: 22px; height: 3px; content: "" }
.block:hover .grip::after, .selected .grip::after { opacity: 1 }

@media (pointer: coarse) {
  .block:not(.selected) .grip:not(.grip-body) { display: none }
  .grip-left { left: -16px; width: 24px }
  .grip-right { right: -16px; width: 24px }
  .grip-upper { top: -14px; height: 16px }
  .grip-lower { bottom: -14px; height: 16px }
}

.no-room {
  position: absolute;
  z-index: 2;
  display: grid;
  place-content: center;
  border: 2px dashed var(--paused);
  border-radius: 4px;
  pointer-events: none;
}

.no-room span { padding: 0 8px; border-radius: 9px; background: var(--paused); color: #200; font-size: 12px; white-space: nowrap }
