.editor { display: grid; grid-template-columns: minmax(0, 1fr); gap: 1rem; padding: 0.5rem 0 0 }
h2 { font-size: 1.5rem }

.pair, .formats {
  display: grid;
  grid-template-columns: repeat(auto-fit, minmax(min(21rem, 100%), 1fr));
  gap: 1rem;
}

.formats { margin-top: 0.5rem; padding-top: 1.25rem; border-top: 1px solid var(--border) }
h3 { font-size: 0.9rem }

pre {
  margin: 0.4rem 0 0;
  background: var(--card);
  color: var(--muted-foreground);
  font: 0.78rem / 1.6 var(--mono);
}
