.chart { padding: 0 0 0.8rem }

svg {
  display: block;
  width: 100%;
  overflow: visible;
  cursor: crosshair;
  touch-action: none;
  user-select: none;
  font-size: 15px;
}

text { fill: var(--muted-foreground); text-anchor: middle; dominant-baseline: central }

.sea { fill: #050d1a; stroke: var(--line); stroke-width: 1.5 }
.ticks { fill: none; stroke: #46618a; stroke-width: 8; stroke-dasharray: 0.25 9.75; stroke-dashoffset: 0.125 }
.north path { fill: var(--muted-foreground) }
.hint { text-anchor: start; font: italic 1.25em var(--font-heading); fill: var(--lamplight) }
.ring { fill: none; stroke: #8fb3e8; stroke-opacity: 0.17 }
.ring-label { font-size: 0.85em; fill: #c6d2e6; stroke: #050d1a; stroke-width: 2.5; stroke-linejoin: round; paint-order: stroke }
.horizon { fill: none; stroke: var(--horizon); stroke-width: 1.5; stroke-dasharray: 9 6 }
.horizon-label { fill: var(--horizon); font-weight: 700; stroke: #050d1a; stroke-width: 7; stroke-linejoin: round; paint-order: stroke }

/* The sectors only dim between flashes, which keeps them readable and the blinking gentle. */
.glow { stroke: none; transition: opacity 90ms }
.eclipsed .glow { opacity: 0.7 }
/* A narrow beam could fall between two stripes or dots, so it has an outline too. */
.outlined { stroke: inherit; stroke-width: 1.5; stroke-linejoin: round }
.texture { stroke: #050d1a; stroke-width: 1.2; fill-opacity: 0.85 }
.edge { fill: none; stroke-width: 3.5 }
.stated { fill: none; stroke-width: 2.5; stroke-dasharray: 0.1 7; stroke-linecap: round }
.obscured { font: italic 1.1em var(--font-heading); stroke: #050d1a; stroke-width: 6; paint-order: stroke }
.limit { fill: none; stroke: #dbe6f7; stroke-opacity: 0.45; stroke-dasharray: 3 4 }
.limit-label { fill: var(--foreground); font-variant-numeric: tabular-nums }

.flare { fill: #e055b8 }
.rock { fill: var(--paper) }
.star { fill: var(--paper-ink) }

.sight-line { stroke: #fff; stroke-width: 1.2 }
.arrowhead { fill: #fff; stroke: #050d1a; stroke-width: 1.5 }
.ship { cursor: grab }
.dragging, .dragging .ship { cursor: grabbing }
.halo { fill: #0a1830; stroke: #fff; stroke-width: 1.5 }
/* The dark edge keeps her sails apart from a white beam. */
.afloat { stroke: #050d1a; stroke-width: 3.5; stroke-linejoin: round; paint-order: stroke }
.ship:hover .halo, .dragging .halo { stroke: var(--lamplight); stroke-width: 3 }

.fix {
  fill: #fff;
  font-size: 1.1em;
  font-weight: 700;
  stroke: #050d1a;
  stroke-width: 5;
  stroke-linejoin: round;
  paint-order: stroke;
}

.legend {
  display: flex;
  flex-wrap: wrap;
  justify-content: center;
  gap: 0.1rem 1.1rem;
  margin: 0;
  padding: 0 1rem;
  list-style: none;
  font-size: 0.8rem;
  color: var(--muted-foreground);
}

.legend li { display: flex; align-items: center; gap: 0.4rem; margin: 0 }
.legend i { width: 1.3rem }
.key-lit { height: 0.7rem; background: #fff4d655; border-right: 3px solid #fff4d6 }
.key-2 { background: repeating-linear-gradient(135deg, #fff4d6 0 2px, transparent 2px 5px) }
.key-3 { background: radial-gradient(#fff4d6 35%, transparent 45%) 0 0 / 5.6px 5.6px }
.key-stated { border-top: 3px dotted #fff4d6 }
.key-horizon { border-top: 2px dashed var(--horizon) }

@media (max-width: 34rem) {
  svg { font-size: 20px }
}
