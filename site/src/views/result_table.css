.results :global(:is(tr, th, td)) { background: var(--card) }

.test {
  display: grid;
  justify-items: start;
  gap: 0.1rem;
  padding-block: 0.2rem;
  overflow-wrap: anywhere;
}

small, samp { color: var(--muted-foreground); font-weight: 400 }
samp { font: 0.75rem / 1.5 var(--mono) }
