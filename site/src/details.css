h3 {
  overflow-wrap: anywhere;
}

.contents {
  display: grid;
  gap: 1px;
  margin: 0;
  padding: 0;
  font-size: 13px;
}

li {
  display: grid;
  grid-template-columns: 10px 1fr auto;
  gap: 8px;
  align-items: baseline;
  margin: 0;
  overflow-wrap: anywhere;
  font-variant-numeric: tabular-nums;
}

.swatch {
  height: 10px;
  border-radius: 50%;
}

.meals {
  display: grid;
  gap: 4px;
}

.meals button {
  justify-content: start;
  width: 100%;
}

.meals button[aria-pressed="true"],
.meals button[aria-pressed="true"]:enabled:hover {
  background: var(--wall);
  color: var(--paper);
}

.meals .swatch {
  width: 10px;
}

.bar {
  display: flex;
  height: 12px;
  overflow: hidden;
  border-radius: 6px;
}
