ul { display: grid; gap: 0.4rem; margin: 0; padding: 0; list-style: none; color: var(--muted-foreground) }
li { margin: 0 }
strong { color: var(--foreground); font-weight: 400 }
