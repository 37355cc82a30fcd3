svg { display: block; width: 100%; user-select: none; font-size: 11px }

.star { fill: #cfdcf5; opacity: 0.6 }
.tower { fill: #02050b; stroke: #2c4468; stroke-width: 0.5 }
.caption { fill: var(--muted-foreground); text-anchor: middle; font: italic 1.4em var(--font-heading); stroke: #040d19; stroke-width: 4; paint-order: stroke }
.dim { opacity: 0.35 }

.rigging { fill: none; stroke: #010307; stroke-width: 3 }
.ratlines { stroke-width: 1.5 }
.rail { fill: #010307; stroke: #1d2c44; stroke-width: 1.5 }

.compass rect { fill: #02060d }
.compass path { stroke: #5a739a }
.compass text { fill: var(--muted-foreground); text-anchor: middle }
.compass .ahead { fill: var(--lamplight); font-size: 1.25em; font-weight: 700 }
.compass .pointer { fill: var(--lamplight); stroke: none }

@media (max-width: 34rem) {
  svg { font-size: 15px }
}
