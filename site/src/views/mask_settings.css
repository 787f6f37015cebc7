ul { margin: 0.8rem 0 0; padding: 0; list-style: none }

li {
  display: flex;
  flex-wrap: wrap;
  align-items: center;
  gap: 0.4rem 1rem;
  padding-block: 0.7rem;
  border-top: 1px solid var(--border);
}

label { flex: 0 0 16rem }

.catch { display: flex; flex: 1 14rem; flex-wrap: wrap; align-items: baseline; gap: 0.35rem }
mark { font: 0.78rem / 1.6 var(--mono); overflow-wrap: anywhere }
small { color: var(--muted-foreground) }
