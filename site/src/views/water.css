svg { display: block; width: 100%; background: #20242b }
.rendered { background: linear-gradient(#1b2a55, color-mix(in oklab, var(--shot) 35%, #7a5a78) 35%, #f3b184 65%) }

.sun { fill: #fff0cf }
.layer { stroke: #ffffffb0; stroke-width: 0.7 }
.layer-0 { fill: color-mix(in oklab, var(--shot) 60%, #0d5c93); stroke-width: 1.4 }
.layer-1 { fill: color-mix(in oklab, var(--shot) 35%, #083d6b) }
.layer-2 { fill: color-mix(in oklab, var(--shot) 15%, #052444); stroke: #ffffff50 }

.spray { stroke: white; stroke-linecap: round; stroke-width: 1.2 }
.points { stroke: #98a2b3; stroke-linecap: round; stroke-width: 1 }
