section { margin-top: 0.75rem; outline: 0; --strip-height: 0.6rem }
header { display: flex; flex-wrap: wrap; align-items: baseline; gap: 0 1rem; margin-bottom: 0.7rem }
h2 { margin: 0; font: 400 1.25rem var(--font-heading); letter-spacing: 0 }
p { margin: 0 }

ul {
  display: grid;
  grid-template-columns: repeat(auto-fill, minmax(16rem, 1fr));
  gap: 0.6rem;
  margin: 0;
  padding: 0;
  list-style: none;
}

li { margin: 0 }

button {
  display: grid;
  grid-template-columns: minmax(0, 1fr);
  align-content: space-between;
  justify-items: stretch;
  gap: 0;
  width: 100%;
  height: 100%;
  padding: 0.6rem 0.9rem 0.85rem;
  border: 1px solid #1a2c46;
  border-radius: var(--radius);
  background: var(--panel);
  text-align: start;
}

button:hover { background: #172a45 }
button[aria-current] { border-color: var(--lamplight) }
.notation { font: italic 1.1rem / 1.4 var(--font-heading); overflow-wrap: anywhere }
.strips { display: grid; gap: 0.3rem }
small { margin-bottom: 0.5rem; color: var(--muted-foreground) }

@media (max-width: 34rem) {
  ul { grid-template-columns: repeat(2, minmax(0, 1fr)) }
  button { padding-inline: 0.7rem }
  .notation { font-size: 0.95rem }
}
