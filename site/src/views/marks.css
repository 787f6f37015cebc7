.category-badge {
  padding: 0.12rem 0.55rem;
  border-radius: 1rem;
  background: color-mix(in oklab, var(--hue) 15%, var(--card));
  color: color-mix(in oklab, var(--hue) 60%, var(--foreground));
  font-size: 0.78rem;
  font-weight: 600;
  white-space: nowrap;
}

.cause, .test-name { overflow-wrap: anywhere }
.error { font-family: var(--mono); font-size: 0.92em }
.rest { color: var(--muted-foreground); font-size: 0.9em; font-weight: 400 }

.test-link {
  width: auto;
  text-align: start;
  white-space: normal;
  user-select: text;
  cursor: pointer;
}

.test-link:hover { text-decoration: underline }
