.cure {
  display: grid;
  grid-template-columns: 136px 1fr;
  gap: 8px;
  align-items: center;
}

button {
  width: 100%;
  padding-inline: 0;
}

small {
  font-size: 12px;
  line-height: 1.2;
  color: var(--faded-ink);
}
