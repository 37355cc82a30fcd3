.lookout { display: flex; flex-direction: column; padding: 0; overflow: hidden }

/* The height is held, so that the sliders don't move under the pointer as the words change. */
.verdict { flex: 1; min-height: 9.6rem; padding: 0.7rem 1rem 0 }
.verdict h2 { margin: 0 0 0.2rem; font: 400 1.7rem / 1.25 var(--font-heading); letter-spacing: 0 }
.verdict.one-of-several { min-height: 10.6rem; margin-top: 0 }
.one-of-several h2 { font-size: 1.45rem }
.verdict p { display: inline; margin: 0 0.3em 0 0 }
.left-out { color: var(--caution) }
.made-up { display: block; font-size: 0.85rem; color: var(--lamplight) }

.helm {
  display: grid;
  grid-template-columns: repeat(auto-fit, minmax(min(8rem, 100%), 1fr));
  gap: 0.6rem 1rem;
  padding: 0.75rem 1rem;
  border-top: 1px solid #1a2c46;
}

.dial label { display: flex; min-height: 2.75rem; align-items: center; gap: 0.3rem; font-size: 0.8rem; font-weight: 400 }
.dial label span { color: var(--muted-foreground) }
.dial label span:first-child { flex: 1; line-height: 1.15 }
.dial .unit { width: 0.8rem }

.dial label input {
  width: 3.6rem;
  padding-inline: 0.4rem;
  text-align: right;
  font-size: 1rem;
  font-variant-numeric: tabular-nums;
}

.dial input[type="range"] { display: block; width: 100%; margin: 0.35rem 0 0 }

@media (max-width: 34rem) {
  .helm { grid-template-columns: minmax(0, 1fr) }
  .verdict { min-height: 12.5rem }
  .verdict.one-of-several { min-height: 13.9rem }
  .verdict h2 { font-size: 1.45rem }
}
