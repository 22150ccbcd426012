.picker {
  width: min(680px, 94vw);
  max-width: none;
}

section {
  margin: 0 0 12px;
}

h2 {
  margin: 0;
  font: 700 22px/1.1 var(--font-heading);
}

p {
  max-width: none;
  margin: 4px 0 0;
}

.firsts {
  display: grid;
  grid-template-columns: repeat(auto-fill, minmax(min(180px, 45%), 1fr));
  gap: 8px;
  margin-block: 12px 20px;
}

.first {
  display: flex;
  flex-direction: column;
  gap: 2px;
  align-items: start;
  justify-content: start;
  padding: 9px 11px;
  border: 1px solid var(--rule);
  border-radius: 8px;
  background: #fffaf0;
  line-height: 1.25;
  text-align: start;
  white-space: normal;
}

.first:hover {
  border-color: #b8502e;
}

.first small {
  font-size: 12px;
  color: var(--faded-ink);
}

.choices {
  display: flex;
  justify-content: space-between;
}
