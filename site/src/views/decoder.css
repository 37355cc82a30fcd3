/* The field is a scrap of chart paper, lettered in a chart's italics. */
.entry {
  display: flex;
  flex-wrap: wrap;
  align-items: center;
  gap: 0 1.25rem;
  padding: 0.3rem 1.1rem;
  border-radius: var(--radius);
  background: var(--paper);
  color: var(--paper-ink);
}

.entry:focus-within { outline: 3px solid var(--lamplight); outline-offset: 2px }

.entry label {
  font-size: 0.72rem;
  font-weight: 700;
  letter-spacing: 0.09em;
  text-transform: uppercase;
  color: #8f2670;
}

.entry input {
  flex: 1 1 18rem;
  min-width: 0;
  height: auto;
  padding: 0.15rem 0;
  border: 0;
  outline: 0;
  box-shadow: none;
  background: none;
  color: inherit;
  caret-color: #8f2670;
  font: italic clamp(1.3rem, 5.6vw, 2rem) / 1.3 var(--font-heading);
}

.entry input.long { font-size: clamp(1rem, 1.8vw, 1.4rem); line-height: 1.85 }
.entry input::placeholder { color: #6d6753 }

#complaint { margin: 0; color: var(--caution); overflow-wrap: anywhere }
#complaint:not(:empty) { margin-top: 0.6rem }

.explained { display: grid; gap: 0.5rem; margin-top: 0.8rem }
.stale { opacity: 0.55 }

.parts {
  display: grid;
  grid-template-columns: repeat(auto-fit, minmax(9.5rem, 1fr));
  gap: 0.75rem 1.25rem;
  margin: 0;
  padding: 0;
  list-style: none;
}

.parts li {
  display: flex;
  flex-direction: column;
  margin: 0;
  padding-left: 0.8rem;
  border-left: 2px solid var(--lamplight);
  line-height: 1.35;
}

@media (min-width: 22rem) {
  .parts .long { grid-column: span 2 }
}

.parts small { color: var(--muted-foreground) }
.written { color: var(--lamplight); font: italic 1.15rem / 1.3 var(--font-heading); overflow-wrap: anywhere }

.parts .omitted { border-left: 2px dashed var(--line) }
.omitted .written { color: var(--muted-foreground) }
