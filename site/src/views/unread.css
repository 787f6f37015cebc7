.unread {
  max-height: 9rem;
  margin: 0;
  padding: 0;
  overflow: auto;
  overflow-wrap: anywhere;
  list-style: none;
}

samp { color: var(--foreground); font: 0.85em var(--mono) }

.notice {
  display: grid;
  gap: 0.6rem;
  border-color: var(--warning-mark);
  background: var(--warning-soft);
}

.notice button { justify-self: start; border: 1px solid var(--input); background: var(--card) }
