.unread {
  max-height: 9rem;
  margin: 0;
  padding: 0;
  overflow: auto;
  overflow-wrap: anywhere;
  list-style: none;
}

samp { color: var(--foreground); font: 0.85em var(--mono) }
