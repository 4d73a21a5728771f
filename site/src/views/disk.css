.disk { margin-top: 10px }
.disk > .scale { display: grid; align-content: space-between; line-height: 1.1 }

.chart { position: relative; height: 112px; border-top: 1px dashed #ff5a5f99; background: var(--well) }
.chart:has(:focus-visible) { outline: 2px solid var(--ring) }
svg, input { position: absolute; inset: 0; width: 100%; height: 100%; margin: 0 }
svg { overflow: visible; transform: scaleY(-1) }

.area { fill: color-mix(in oklab, var(--shot) 70%, var(--well)) }
.full { stroke: var(--paused); stroke-width: 6px; vector-effect: non-scaling-stroke }

input { padding: 0; appearance: none; cursor: col-resize; opacity: 0 }
input::-webkit-slider-thumb { width: 2px; height: 112px; appearance: none }
input::-moz-range-thumb { width: 2px; height: 112px; border: 0 }
