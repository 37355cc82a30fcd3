p { min-width: 0; margin: 0; line-height: 1.4 }

.light-number {
  margin-right: 0.3rem;
  padding: 0.1rem 0.45rem;
  border-radius: 5px;
  background: var(--paper);
  color: var(--paper-ink);
  font-size: 0.8rem;
  font-weight: 700;
  white-space: nowrap;
}

.light-notation { font: italic 1rem var(--font-heading); color: var(--muted-foreground); overflow-wrap: anywhere }
