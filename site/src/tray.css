.goals {
  display: grid;
  grid-template-columns: repeat(3, 1fr);
  gap: 6px;
  margin: 0;
  text-align: center;
}

.goals > div {
  padding: 7px 2px;
  border-radius: 8px;
  background: #fffaf0;
  transition: background 0.3s;
}

.goals > .met {
  background: #fbe39b;
}

dt {
  font-size: 12px;
  font-weight: 600;
  color: var(--ink);
}

dd {
  margin: 0;
}

.figure {
  font: 700 30px/1.1 var(--font-heading);
  font-variant-numeric: lining-nums tabular-nums;
}

.aim {
  font-size: 11.5px;
  color: var(--faded-ink);
}

.advice {
  min-height: 69px;
}
