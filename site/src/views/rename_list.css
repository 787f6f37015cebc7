.renames { display: grid; grid-template-columns: minmax(0, 1fr); gap: 1rem }

header {
  display: flex;
  flex-wrap: wrap;
  align-items: start;
  justify-content: space-between;
  gap: 0.5rem;
  margin-bottom: 0.8rem;
}

ul { margin: 0; padding: 0; list-style: none }

li {
  display: flex;
  flex-wrap: wrap;
  align-items: center;
  gap: 0.45rem;
  padding-block: 0.65rem;
  border-top: 1px solid var(--border);
}

.names { flex: 1 16rem; overflow-wrap: anywhere; line-height: 1.7 }
.to :global(svg) { margin-inline-end: 0.35rem; color: var(--muted-foreground) }
del { border-radius: 3px; background: var(--destructive-soft); color: var(--destructive) }

ins {
  border-radius: 3px;
  background: var(--success-soft);
  color: var(--success);
  font-weight: 600;
  text-decoration: none;
}

[aria-pressed="true"] { background: var(--foreground); color: var(--background) }
