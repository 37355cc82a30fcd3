section { container-type: inline-size }
[tabindex] { outline: 0 }
.buttons { display: flex; gap: 0.75rem; margin-inline-start: auto }
.one-of-several .none { margin: 0; padding: 0.5rem }
p { margin: 0 0 0.6rem }
ol { display: grid; gap: 0.15rem; margin: 0 -0.5rem; padding: 0; list-style: none }

li {
  display: grid;
  grid-template-columns: 1.1rem 7.6rem 4.6rem auto 4.6rem minmax(0, 1fr) auto;
  align-items: center;
  gap: 0.1rem 0.5rem;
  margin: 0;
  padding: 0.3rem 0.5rem;
  border-radius: var(--radius);
}

.here { background: #172a45 }
.row-number { font-weight: 700; font-variant-numeric: tabular-nums; text-align: center }
.color { display: flex; align-items: center; gap: 0.5rem }
.color i { flex: none; width: 0.8rem; height: 0.8rem; border-radius: 50% }
select, input { width: 100%; min-width: 0 }
input { text-align: center; padding-inline: 0.3rem; font-variant-numeric: tabular-nums }

.outcome { color: var(--muted-foreground); line-height: 1.25 }
.refused .outcome { color: var(--caution) }
.refused input { border-color: var(--caution) }
.made-up { display: block; margin-top: 0.5rem; color: var(--lamplight) }

.none { padding: 1.2rem; border: 1px dashed var(--line); border-radius: var(--radius); text-align: center }

@container (max-width: 32rem) {
  li { grid-template-columns: 1.1rem 6.6rem minmax(0, 1fr) auto minmax(0, 1fr) auto; column-gap: 0.35rem }
  .outcome { order: 1; grid-column: 1 / -1; padding-left: 1.45rem }
}
