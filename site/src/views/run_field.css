.run {
  --code-min-height: 20rem;
  --code-max-height: 20rem;
  display: grid;
  grid-template-columns: minmax(0, 1fr);
  align-content: start;
  gap: 0.75rem;
}

header { display: flex; flex-wrap: wrap; align-items: center; gap: 0.6rem }
header input { flex: 1 11rem; width: auto }
.ignored { overflow-wrap: anywhere }
.found { color: var(--muted-foreground) }
.drop-hint { margin-top: 0.35rem; color: var(--muted-foreground); font-size: 0.85rem }
.editing { margin-bottom: 0.35rem; font-weight: 600; overflow-wrap: anywhere }

.too-large {
  display: grid;
  place-content: center;
  justify-items: center;
  gap: 0.75rem;
  min-height: var(--code-min-height);
  padding: 1rem;
  border: 1px solid var(--border);
  border-radius: var(--radius);
  background: var(--muted);
  text-align: center;
}
