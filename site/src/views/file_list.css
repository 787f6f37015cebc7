.rounds { display: grid; grid-template-columns: minmax(0, 1fr); min-width: 0; margin: 0; padding: 0; border: 0 }

/* A drop in a gap between two reruns would replace the run. */
.rounds > :global(*) { padding-block: 0.2rem }

.row { --gap: 0.15rem }
h4 { margin: 0; margin-inline-end: auto; font-size: 0.9rem }
ul { max-height: 12rem; margin: 0; padding: 0; overflow: auto; list-style: none }

.file {
  display: flex;
  align-items: center;
  gap: 0.6rem;
  padding-inline-start: 0.5rem;
  border-radius: 6px;
}

.shown { background: var(--selected) }

.name {
  flex: 1 0 6rem;
  width: auto;
  text-align: start;
  white-space: normal;
  overflow-wrap: anywhere;
  cursor: pointer;
}

.name :global(svg) { margin-inline-end: 0.4rem; color: var(--muted-foreground) }
.name:hover { text-decoration: underline }
.counts { color: var(--muted-foreground); text-align: end }
.icon { flex: none }

@media (max-width: 40rem) {
  .file { flex-wrap: wrap; row-gap: 0; padding-bottom: 0.3rem }
  .counts { flex-basis: 100%; order: 1; text-align: start }
}
