.strip { display: flex; align-items: end; height: var(--strip-height); background: #02060d; outline: 1px solid var(--line) }
.interval { min-width: 1px }
.is-bright { height: 100%; background: currentColor }
.is-dim { height: 35%; background: currentColor }
