.test-dialog { width: 54rem }
header { display: flex; align-items: center; justify-content: space-between; gap: 1rem }

dl, .both-runs { display: grid; grid-template-columns: repeat(2, minmax(0, 1fr)); gap: 1rem; margin: 0 }

dl div {
  display: block;
  padding-inline-start: 0.7rem;
  border-inline-start: 4px solid var(--hue);
  overflow-wrap: anywhere;
}

dd { margin: 0; font-weight: 600 }
.file { font-size: 0.85em; font-weight: 400 }

.attempts { display: grid; grid-template-columns: minmax(0, 1fr); align-content: start; gap: 0.5rem }
.attempt { overflow-wrap: anywhere }
.attempt strong { color: color-mix(in oklab, var(--hue) 60%, var(--foreground)) }

/* The diff's toolbar counts files, which means nothing for a message. */
.message-diff > :global(:first-child) { display: none }
