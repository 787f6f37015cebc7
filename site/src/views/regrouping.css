.suggestion {
  display: flex;
  align-items: center;
  justify-content: space-between;
  gap: 0.75rem;
  padding-top: 0.6rem;
  border-top: 1px dashed var(--border);
  font-size: 0.82rem;
}

.suggestion button { flex: none }

.splitter { display: grid; gap: 0.7rem }
.splitter legend { color: var(--muted-foreground); font-weight: 400 }
.ticks { display: grid; gap: 0.45rem; max-height: 22rem; padding: 3px; overflow: auto }
.ticks label { display: flex; gap: 0.6rem; align-items: center }
