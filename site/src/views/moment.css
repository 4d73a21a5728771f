.overlay { position: absolute; z-index: 3; inset: 0 0 0 var(--gutter); pointer-events: none }
.future { position: absolute; inset: 0 0 0 var(--at); box-shadow: -1px 0 #ffffffb0; transition: background 0.3s }
.veiled { background: #0a1220c8 }

/* The tag slides across its line as the night goes on, so that it never leaves the calendar. */
.future span {
  position: absolute;
  top: 4px;
  padding: 0 7px;
  border-radius: 10px;
  background: white;
  color: #0a1220;
  font-size: 11px;
  font-weight: 700;
  line-height: 20px;
  translate: calc(-1 * var(--at));
}

.readout { display: flex; align-items: start; gap: 12px; min-height: 44px; font-size: 13px; overflow-wrap: anywhere }
.play { flex: none; width: 40px; height: 40px; border-radius: 50% }

.figures, ul { display: flex; flex-wrap: wrap; gap: 0 16px; margin: 0; padding: 0; list-style: none }
.starving { color: var(--starved) }
.paused { color: var(--paused-text) }

li { margin: 0; color: var(--muted-foreground) }
.holder b { color: var(--shot); font-weight: 600 }
