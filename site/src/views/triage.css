.triage { display: grid; grid-template-columns: minmax(0, 1fr); gap: 0.7rem }

hgroup { display: flex; flex-flow: row wrap; align-items: baseline; gap: 0.1rem 0.75rem }
hgroup:not(:first-child) { margin-top: 1.1rem }
hgroup p { margin: 0 }
