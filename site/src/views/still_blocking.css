.still-blocking { display: grid; gap: 0.4rem; border-color: var(--destructive) }

ul { max-height: 14rem; margin: 0; padding: 0; overflow: auto; list-style: none }
header, li { display: flex; align-items: center; justify-content: space-between; gap: 0.75rem }
li { padding-block: 0.35rem }
button { flex: none }

.blocked-test { display: flex; flex-wrap: wrap; gap: 0.1rem 0.6rem; overflow-wrap: anywhere }
