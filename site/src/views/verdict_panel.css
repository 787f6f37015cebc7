.blocked { --tone: var(--destructive); --fill: #b42323; --ink: white }
.on_hold { --tone: var(--warning); --fill: #f8cb55; --ink: #33250a }
.approved { --tone: var(--success); --fill: #147a4b; --ink: white }

.verdict {
  background: var(--card);
  border: 1px solid var(--border);
  border-radius: 14px;
  overflow: auto;
}

header {
  display: grid;
  gap: 0.3rem;
  padding: 1.2rem 1.25rem;
  background: var(--fill);
  color: var(--ink);
  overflow-wrap: anywhere;
  transition: background 0.3s;
}

header small { color: inherit; font-weight: 600 }
h2 { display: flex; align-items: center; gap: 0.5rem; font-size: 1.65rem; font-weight: 700 }

.reasons { display: grid; gap: 0.7rem; margin: 0; padding: 1.1rem 1.25rem; list-style: none }
.reasons > li { display: grid; grid-template-columns: auto minmax(0, 1fr); gap: 0.3rem 0.55rem }
.reasons > li > :global(svg) { margin-top: 0.2em; color: var(--tone) }

.reasons button { text-align: start; white-space: normal; cursor: pointer }
.reason:hover, .citation:hover span { text-decoration: underline }

.citation {
  display: grid;
  grid-column: 2;
  grid-template-columns: minmax(0, 1fr);
  gap: 0;
  padding-inline-start: 0.55rem;
  border-inline-start: 2px solid var(--tone);
  border-radius: 0;
  color: var(--muted-foreground);
  font-size: 0.8rem;
}

.citation span { overflow: hidden; text-overflow: ellipsis; white-space: nowrap }
.citation q { color: var(--foreground); overflow-wrap: anywhere }

footer { display: grid; grid-template-columns: 1fr 1fr; gap: 0.5rem; padding: 0 1.25rem 1.1rem }
