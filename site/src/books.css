.books {
  grid-template-columns: minmax(0, 1fr);
  padding: 18px;
  --border: var(--rule);
}

.books :global(tr) {
  --row-background: var(--paper);
}

.books :global(th) {
  background: var(--paper);
}

.totals {
  display: flex;
  flex-wrap: wrap;
  gap: 6px 10px;
  align-items: baseline;
  max-width: none;
}

.totals b {
  font: 700 20px/1.2 var(--font-heading);
  font-variant-numeric: lining-nums tabular-nums;
}

.term {
  border-bottom: 4px solid;
}

.sign,
.note {
  color: var(--faded-ink);
}

.note {
  max-width: none;
  font-size: 13px;
}

/* Between a phone and a wide screen, the columns share what room there is, and don't scroll.
   A column's class is on each of its cells, and on the button in its heading. */
@media (48rem < width < 1300px) {
  .books :global(table) {
    min-width: 0;
  }

  .books :global(:is(th, td)) {
    padding-inline: 4px;
    font-size: clamp(12px, 1.5vw, 14px);
  }

  .books :global(th:not(:has(.column-dinner))) {
    width: 8%;
  }

  .books :global(th button) {
    gap: 1px;
    margin-inline: 0;
    padding-inline: 0;
  }

  .books :global(th:not([aria-sort$="ending"]) svg) {
    display: none;
  }

  .books :global(th.numeric *) {
    line-height: 1.1;
    text-align: end;
    white-space: normal;
  }

  /* These have the longest words, and in free play there's room to spare for the date. */
  .books :global(th:has(.column-compost)) {
    width: 10.5%;
  }

  .books :global(th:has(.column-served, .column-thrown_out)),
  .books:not(.has-pail) :global(th:has(.column-date)) {
    width: 9%;
  }

  /* The bar's column is the one with no button to sort by. It gets the pail's room in free play. */
  .books :global(:is(th:not(:has(button)), td.column-now)) {
    padding-inline-start: 14px;
  }

  .books:not(.has-pail) :global(th:not(:has(button))) {
    width: 20%;
  }
}

/* On a phone a dinner takes three lines: its name, where its scraps are, and what they've become.
   This is the width at which the table's rows turn into cards. */
@media (width <= 48rem) {
  .books {
    padding-inline: 12px;
  }

  .books :global(tbody tr:has(.name)) {
    display: grid;
    grid-template:
      "name name name name date"
      "served served bar bar bar"
      ". . . . ." / 1.05fr 0.95fr 1.4fr 0.95fr 1.1fr;
    gap: 2px 4px;
    padding: 8px 0;
    font-size: clamp(10px, 3.1vw, 13px);
  }

  .has-pail :global(tbody tr:has(.name)) {
    grid-template-areas:
      "name name name bar date"
      "served served pail thrown thrown"
      ". . . . .";
  }

  .books :global(tr:has(.name) > td) {
    display: block;
    align-self: center;
    width: auto;
    min-width: 0;
    min-height: 0;
    margin: 0;
    line-height: 1.35;
    padding: 0;
    font-size: inherit;
    text-align: start;
    white-space: nowrap;
  }

  .books :global(:is(tr, td)::before),
  .books :global(tr::after) {
    content: none;
  }

  .books :global(td.column-dinner) {
    grid-area: name;
  }

  .books :global(tr:has(.name) > td.column-date) {
    grid-area: date;
    text-align: end;
  }

  .books :global(td.column-now) {
    grid-area: bar;
  }

  .books :global(td.column-served) {
    grid-area: served;
  }

  .books :global(td.column-in_pail) {
    grid-area: pail;
  }

  .books :global(td.column-thrown_out) {
    grid-area: thrown;
  }

  .name {
    display: block;
    overflow: hidden;
    font-size: 14px;
    text-overflow: ellipsis;
  }

  .grams::after {
    content: " " attr(data-of);
    color: var(--faded-ink);
  }
}
