.files { max-height: 16rem; overflow: auto }
ul { margin: 0; padding: 0; list-style: none }

.file {
  display: flex;
  flex-wrap: wrap;
  align-items: center;
  gap: 0 0.6rem;
  padding: 0.15rem 0.5rem;
  border-radius: 6px;
}

.shown { background: var(--selected) }
.name { flex: 1 8rem; width: auto; text-align: start; white-space: normal; overflow-wrap: anywhere; cursor: pointer }
.name:hover { text-decoration: underline }
.counts { color: var(--muted-foreground) }
