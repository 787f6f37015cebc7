.comparison {
  display: grid;
  grid-template-columns: minmax(0, 1fr);
  gap: 1.25rem;
  align-items: start;
  padding: 0;
}

@media (min-width: 62rem) {
  .comparison { grid-template-columns: minmax(0, 1fr) 22rem }

  /* The verdict stays in view, to be watched as the decisions are made. */
  .comparison > :global(aside) {
    order: 1;
    position: sticky;
    top: 4rem;
    max-height: calc(100dvh - 5rem);
  }
}

.work { display: grid; grid-template-columns: minmax(0, 1fr); gap: 1rem }

/* A short tab would otherwise make the page jump as it's chosen. */
.panel { min-height: 80dvh; margin: 0; padding: 0 }

.example {
  padding: 0.6rem 1rem;
  border-radius: 10px;
  background: color-mix(in oklab, var(--primary-text) 12%, var(--card));
}

.waiting::after {
  content: "";
  display: inline-block;
  width: 0.5rem;
  height: 0.5rem;
  margin-inline-start: 0.4rem;
  border-radius: 50%;
  background: var(--warning-mark);
}
