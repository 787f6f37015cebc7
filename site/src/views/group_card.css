.group {
  display: grid;
  grid-template-columns: minmax(0, 1fr);
  gap: 0.6rem;
  border-inline-start: 4px solid var(--hue);
  scroll-margin: 4rem;
}

.group.settled { border-inline-start-color: var(--border); background: var(--muted) }
.group:focus { outline: 2px solid var(--ring) }
.group > .link { justify-self: start }

header, .tally, .decision { display: flex; flex-wrap: wrap; align-items: center; gap: 0.4rem }
.tally { margin-inline-end: auto }

.blocking[aria-pressed="true"] { border-color: transparent; background: #b42323; color: white }
.tolerated[aria-pressed="true"] { border-color: transparent; background: #147a4b; color: white }

h3 { display: grid; gap: 0.25rem; font-size: 0.95rem; font-weight: 600; line-height: 1.6 }

.needs-decision { padding: 0.5rem 0.75rem; border-radius: 0.4rem; background: var(--warning-soft) }

.blocking-count { color: var(--destructive); font-weight: 600 }
.other-kinds { color: var(--warning); font-weight: 500 }

.kind-counts {
  display: grid;
  gap: 0.15rem;
  margin: -0.3rem 0 0;
  padding: 0;
  padding-inline-start: 0.75rem;
  border-inline-start: 2px solid var(--warning-mark);
  list-style: none;
}

.kind-counts small { color: var(--muted-foreground); white-space: nowrap }

.members { display: grid; gap: 0.35rem; margin: 0; padding: 0; list-style: none }

.member {
  display: flex;
  flex-wrap: wrap;
  align-items: baseline;
  gap: 0.1rem 0.6rem;
  min-width: 0;
}

.member small { color: var(--muted-foreground); overflow-wrap: anywhere }
.kind { flex-basis: 100% }

@media (max-width: 40rem) {
  .decision { flex-basis: 100% }
  .decision button { flex: 1 }
}
