.desk {
  display: grid;
  grid-template-columns: minmax(0, 1fr);
  gap: 1rem;
  max-width: 86rem;
  margin: auto;
  padding: 1rem clamp(0.75rem, 3vw, 2rem) 4rem;
}

.top-bar { display: flex; flex-wrap: wrap; align-items: center; gap: 0.5rem }

h1 {
  display: flex;
  align-items: center;
  gap: 0.6rem;
  margin-inline-end: auto;
  font-size: 1.15rem;
  font-weight: 700;
}

h1 :global(svg) {
  box-sizing: content-box;
  padding: 0.4rem;
  border-radius: 8px;
  background: var(--foreground);
  color: var(--background);
}

/* Undo stays within reach, however far down the groups go. */
@media (min-width: 62rem) {
  .top-bar {
    position: sticky;
    top: 0;
    z-index: 10;
    margin: -0.6rem;
    padding: 0.6rem;
    background: var(--page);
  }
}
