.calendar {
  display: flex;
  gap: 8px;
  align-items: center;
}

.today {
  display: grid;
  min-width: 76px;
  margin: 0 6px 0 0;
  line-height: 1.1;
  white-space: nowrap;
}

.today b {
  font: 700 22px/1 var(--font-heading);
  color: #ffe9bd;
}

.today small {
  color: #c5d2c4;
}

/* On a small screen these stay under the thumb, wherever the page is scrolled to. */
@media (width < 1120px) {
  .calendar {
    position: fixed;
    inset: auto 0 0;
    z-index: 5;
    gap: 6px;
    padding: 8px 10px;
    background: #111d1a;
  }

  .today {
    flex: 1;
    margin: 0;
  }

  .today b {
    font-size: 20px;
  }
}

@media (width < 720px) {
  /* If the font is too wide, these wrap, so that Pause isn't pushed off the edge. */
  button:not(.icon) {
    flex-shrink: 1;
    white-space: normal;
  }

  button:not(.icon) :global(svg) {
    display: none;
  }
}

@media (width < 390px) {
  .calendar {
    gap: 4px;
    padding-inline: 8px;
  }

  button:not(.icon) {
    padding-inline: 6px;
    font-size: 14px;
  }
}
