@import "stet/look";

@palette { color: #3f51c9; gray: cool; buttons: ink }

:root {
  --page: light-dark(#f3f4f8, var(--sidebar));
  --radius: 8px;
  --mono: ui-monospace, "SF Mono", Menlo, Consolas, "DejaVu Sans Mono", monospace;
}

h1, h2, h3, p { margin: 0 }
body { background: var(--page) }

/* Each category and status has one color, wherever it's drawn. */
.is-new_failure, .is-failed { --hue: #e0393e }
.is-changed { --hue: #f07c1e }
.is-flaky { --hue: #d946a8 }
.is-old_failure { --hue: #a5697c }
.is-skipped { --hue: #d4a617 }
.is-vanished { --hue: #8b5cf6 }
.is-fixed, .is-passed { --hue: #1aa260 }
.is-renamed { --hue: #3b82f6 }
.is-added { --hue: #12a5b0 }
.is-passing { --hue: #8fae9c }
.is-absent { --hue: #8d93a1 }

/* A masked detail. */
mark {
  padding: 0.05em 0.35em;
  border-radius: 4px;
  background: var(--selected);
  color: var(--primary-text);
  box-shadow: inset 0 0 0 1px color-mix(in oklab, currentColor 25%, transparent);
}

.sheet {
  padding: 1rem 1.15rem;
  border: 1px solid var(--border);
  border-radius: 12px;
  background: var(--card);
}

.notice {
  display: grid;
  gap: 0.6rem;
  border-color: var(--warning-mark);
  background: var(--warning-soft);
}

.notice button { justify-self: start; border: 1px solid var(--input); background: var(--card) }
