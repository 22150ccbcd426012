.household {
  display: grid;
  grid-template: auto 1fr / 104px minmax(0, 1fr);
  gap: 0 12px;
}

.pail {
  grid-row: span 2;
  margin: 0;
}

canvas {
  display: block;
  width: 100%;
}

figcaption {
  margin: 2px 0 0;
  color: var(--ink);
  font-size: 12px;
  text-align: center;
  white-space: nowrap;
}

.upcoming {
  display: grid;
  margin: 0;
  padding: 0;
  font-size: 13px;
  line-height: 1.15;
}

li {
  display: grid;
  grid-template-columns: 1fr auto;
  gap: 1px 6px;
  align-content: center;
  margin: 0;
}

li + li {
  border-top: 1px dotted var(--rule);
}

.date,
small {
  font-size: 11.5px;
  color: var(--faded-ink);
}

small {
  grid-column: 1 / -1;
}

/* This keeps its height, so that the caddy's buttons don't jump about. */
.overflow {
  display: grid;
  align-content: center;
  min-height: 52px;
}
