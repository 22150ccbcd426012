.calendar {
  display: flex;
  gap: 8px;
  align-items: center;
}

.today {
  display: grid;
  min-width: 76px;
  margin: 0 6px 0 0;
  line-height: 1.1;
  white-space: nowrap;
}

.today b {
  font: 700 22px/1 var(--font-heading);
  color: #ffe9bd;
}

.today small {
  color: #c5d2c4;
}
