.chart {
  display: grid;
  grid-template-columns: minmax(0, 1fr) 10.5rem minmax(0, 1fr);
  row-gap: 0.5rem;
}

.run-title { overflow-wrap: anywhere }
.run-title.candidate { text-align: end }
.run-title small, .caption { color: var(--muted-foreground) }

.caption {
  align-self: center;
  font-size: 0.8rem;
  line-height: 1.3;
  text-align: center;
  text-wrap: balance;
}

.categories button {
  display: flex;
  align-items: center;
  justify-content: space-between;
  width: 100%;
  height: 28px;
  min-height: 0;
  margin-block: 2px;
  padding: 0 0.6rem;
  border: solid var(--hue);
  border-width: 0 4px;
  border-radius: 3px;
  background: color-mix(in oklab, var(--hue) 13%, var(--card));
  font-weight: 500;
  cursor: pointer;
}

.categories { display: grid }
.categories button:hover { background: color-mix(in oklab, var(--hue) 28%, var(--card)) }
.categories button:disabled { --hue: var(--input); opacity: 0.45; cursor: default }

.half { display: flex }
.sources { position: relative; flex: 0 0 6.2rem }

.source {
  position: absolute;
  inset-inline: 0;
  display: flex;
  align-items: center;
  justify-content: end;
  padding-inline: 0.5rem;
  border: solid var(--hue);
  border-width: 0 6px 0 0;
  font-size: 0.85rem;
  white-space: nowrap;
}

.half.candidate { flex-direction: row-reverse }
.half.candidate svg { scale: -1 1 }
.half.candidate .source { justify-content: start; border-width: 0 0 0 6px }

svg { flex: 1; width: 0 }
path { fill: var(--hue); opacity: 0.42; transition: opacity 0.15s }
path.lit, path:hover { opacity: 0.9 }
path.dim { opacity: 0.1 }

@media (max-width: 40rem) {
  .chart { grid-template-columns: 1fr 1fr }
  .half, .caption { display: none }
  .categories { grid-column: 1 / -1; grid-template-columns: 1fr 1fr; column-gap: 0.4rem }
  .categories button { height: 36px; border-inline-end: 0 }
}
