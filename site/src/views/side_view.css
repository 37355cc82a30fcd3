svg { display: block; width: 100%; border-radius: 6px; background: #1a2e4e; overflow: hidden }

.shadow { fill: #04080f }
.ray { stroke: var(--horizon); stroke-width: 1.2; stroke-dasharray: 9 6 }
.sea { fill: #0f4068; stroke: #3f82b5; stroke-width: 1.2 }
.tower { fill: var(--paper) }
.mast { stroke: #c9b48a; stroke-width: 1.5 }
.lantern { fill: var(--lamplight); filter: drop-shadow(0 0 5px var(--lamplight)) }
.eye { fill: #0a1830; stroke: #fff; stroke-width: 2 }

.line-of-sight { stroke: var(--lamplight); stroke-width: 1.8 }
.line-of-sight.blocked { stroke: var(--caution); stroke-dasharray: 2 4 }
