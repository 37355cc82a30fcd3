@import "stet/look";

@palette { color: #f2c66b; gray: cool }

/* Lights are for looking at after dark, so the page is a night scene in any theme. */
:root {
  color-scheme: dark;
  --radius: 10px;
  --font-heading: "Iowan Old Style", Georgia, "Liberation Serif", serif;
  --night: #07101d;
  --panel: #0d1a2c;
  --line: #2a3f5c;
  --lamplight: #f2c66b;
  --caution: #ffb27a;
  --horizon: #7cc4ff;
  --paper: #f4ecd4;
  --paper-ink: #1b2130;
}

html, body { background: var(--night) }

main {
  display: grid;
  grid-template-columns: minmax(0, 1fr);
  gap: 1rem;
  max-width: 80rem;
  margin: 0 auto;
  padding: 1rem clamp(0.75rem, 2.5vw, 2rem) 3rem;
  background: none;
  outline: 0;
}

.masthead { display: flex; align-items: center; justify-content: space-between; gap: 1rem }
.masthead hgroup { display: flex; flex-wrap: wrap; align-items: baseline; gap: 0 1rem }
.masthead .row { flex: none }
.masthead h1 { margin: 0; font-size: 1.6rem; font-weight: 400; letter-spacing: 0 }
.masthead p { margin: 0; color: var(--muted-foreground) }

.bench { display: grid; grid-template-columns: repeat(2, minmax(0, 1fr)); gap: 1rem }
.side { display: grid; grid-template-rows: 1fr auto; grid-template-columns: minmax(0, 1fr); gap: 1rem }

.panel {
  padding: 1rem;
  border: 1px solid #1a2c46;
  border-radius: var(--radius);
  background: var(--panel);
}

.panel > header { display: flex; flex-wrap: wrap; align-items: center; gap: 0.25rem 0.75rem; min-height: 1.9rem; margin-bottom: 0.5rem }
.panel > header h2 { margin: 0; font: 400 1.25rem var(--font-heading); letter-spacing: 0 }
.panel > header .end { margin-inline-start: auto }
.panel :is(input:not([type="range"]), select) { background-color: var(--night) }
.one-of-several { margin-top: 0.75rem; padding-top: 0.75rem; border-top: 1px solid #1a2c46 }
.one-of-several > header { display: flex; flex-wrap: wrap; align-items: center; gap: 0.4rem 0.75rem; margin-bottom: 0.6rem }
.figures { font-variant-numeric: tabular-nums }

/* Several answers are much taller than the chart, so the sectors move up beside them, and the
   lights' reaches go side by side below. */
@media (width > 56rem) {
  .several { grid-template-rows: auto 1fr auto }
  .several > :nth-child(2) { grid-row: span 2; grid-template-rows: auto 1fr }
  .several > :last-child { grid-column: span 2 }
}

@media (max-width: 56rem) {
  .bench { grid-template-columns: minmax(0, 1fr) }
}

@media (max-width: 34rem) {
  .masthead { flex-wrap: wrap; gap: 0.5rem }
  .masthead h1 { font-size: 1.45rem }
}
