.picker {
  width: min(680px, 94vw);
  max-width: none;
}

h2 {
  margin: 0;
  font: 700 22px/1.1 var(--font-heading);
}

p {
  max-width: none;
  margin: 4px 0 0;
}

.firsts {
  display: grid;
  grid-template-columns: repeat(auto-fill, minmax(190px, 1fr));
  gap: 8px;
  margin-block: 12px 8px;
}

.first {
  display: flex;
  flex-direction: column;
  gap: 2px;
  align-items: start;
  justify-content: start;
  padding: 9px 11px;
  border: 1px solid var(--rule);
  border-radius: 8px;
  background: #fffaf0;
  line-height: 1.25;
  text-align: start;
  white-space: normal;
}

.first:hover {
  border-color: #b8502e;
}

.first small {
  font-size: 12px;
  color: var(--faded-ink);
}

.best {
  margin-top: auto;
  padding: 3px 6px;
  border-radius: 6px;
  background: #fbe39b;
  font-size: 12px;
}

.best.none {
  padding-inline: 0;
  background: none;
  color: var(--faded-ink);
  font-style: italic;
}

.choices {
  position: sticky;
  bottom: 0;
  display: flex;
  justify-content: space-between;
  padding-top: 8px;
  background: var(--paper);
  box-shadow: 0 40px var(--paper);
}

@media (width < 480px) {
  .firsts {
    gap: 6px;
  }

  .first {
    position: relative;
    padding-block: 6px;
  }

  .best.none {
    position: absolute;
    inset: 4px 11px auto auto;
  }
}
