.lenses {
  display: flex;
  gap: 4px;
}

.lenses button {
  flex: 1;
  padding-inline: 0;
}

.lenses [aria-pressed="true"] {
  background: var(--wall);
  color: var(--paper);
}

.scale {
  display: flex;
  gap: 8px;
  align-items: center;
  font-size: 12px;
}

.ramp {
  flex: 1;
  height: 8px;
  border-radius: 4px;
  background: linear-gradient(90deg, var(--from), var(--to));
}

.key {
  display: grid;
  gap: 8px;
  margin: 0;
  padding: 0;
  list-style: none;
  font-size: 13px;
  line-height: 1.35;
}

.key li {
  margin: 0;
}

@media (width < 720px) {
  .key li:not(:last-child) {
    display: none;
  }
}
