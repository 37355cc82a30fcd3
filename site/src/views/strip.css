.strip { display: flex; align-items: end; height: var(--strip-height); background: #02060d; outline: 1px solid var(--line) }
.is-bright { height: 100%; background: currentColor }
.is-dim { height: 35%; background: currentColor }

/* A typed length may be too brief to show at this scale. */
.from-list .interval { min-width: 1px }
