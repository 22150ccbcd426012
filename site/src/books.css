.books {
  grid-template-columns: minmax(0, 1fr);
  padding: 18px;
  --border: var(--rule);
}

.books :global(tr) {
  --row-background: var(--paper);
}

.books :global(th) {
  background: var(--paper);
}

.totals {
  display: flex;
  flex-wrap: wrap;
  gap: 6px 10px;
  align-items: baseline;
  max-width: none;
}

.totals b {
  font: 700 20px/1.2 var(--font-heading);
  font-variant-numeric: lining-nums tabular-nums;
}

.term {
  border-bottom: 4px solid;
}

.sign,
.note {
  color: var(--faded-ink);
}

.note {
  max-width: none;
  font-size: 13px;
}
