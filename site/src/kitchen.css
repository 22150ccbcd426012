.kitchen {
  grid-area: kitchen;
}

.kitchen .room-left {
  margin-top: -6px;
  font-size: 13px;
}

.offer {
  display: flex;
  gap: 8px;
  align-items: center;
  padding: 6px 6px 6px 10px;
  border-radius: 8px;
  background: #fbe39b;
  font-size: 12px;
  line-height: 1.25;
}

.offer span {
  flex: 1;
}

.offer button:enabled,
.offer button:enabled:hover {
  background: var(--wall);
  color: var(--paper);
}

.naming {
  display: grid;
  grid-template-columns: 1fr 1fr;
  gap: 8px;
}

label {
  gap: 2px;
  font-size: 12px;
}

.naming :is(select, input) {
  width: 100%;
  min-width: 0;
  padding-left: 8px;
}

.caddy {
  display: grid;
  gap: 3px;
  margin: 0;
  padding: 0;
}

.caddy li {
  display: grid;
  grid-template-columns: 40px 1fr auto auto auto;
  align-items: center;
  margin: 0;
}

.caddy canvas {
  width: 32px;
  border-radius: 7px;
  background: #5a3f2a;
}

.caddy .none canvas {
  opacity: 0.5;
}

.kind {
  display: grid;
  line-height: 1.1;
}

.kind small {
  font-size: 11.5px;
  color: var(--faded-ink);
}

.handfuls {
  min-width: 22px;
  white-space: nowrap;
  text-align: center;
  font-weight: 700;
  font-variant-numeric: tabular-nums;
}

.handfuls:has(small) {
  min-width: 56px;
}

.handfuls small,
.none .handfuls {
  font-weight: 400;
  color: var(--faded-ink);
}

.aim {
  display: flex;
  gap: 12px;
  white-space: nowrap;
  align-items: center;
}

.aim input {
  width: 100%;
}

/* This keeps its height, so that the Serve button doesn't jump about. */
.outlook {
  display: grid;
  gap: 6px;
  align-content: end;
  min-height: 128px;
}
