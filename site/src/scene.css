.scene {
  position: relative;
  container-type: inline-size;
  aspect-ratio: 660 / 760;
}

canvas {
  position: absolute;
  inset: 0;
  width: 100%;
  height: 100%;
  cursor: pointer;
  touch-action: pan-y pinch-zoom;
}

.tag {
  position: absolute;
  left: 82%;
  display: block;
  width: 18%;
  min-height: 0;
  padding: 0.4cqw 0.6cqw 0.5cqw 2cqw;
  translate: 0 -50%;
  overflow: hidden;
  border-radius: 0.3cqw 1cqw 1cqw 0.3cqw;
  background: var(--paper);
  color: var(--ink);
  font-size: max(10px, 1.85cqw);
  line-height: 1.2;
  text-align: left;
  box-shadow: 0 2px 5px #0005;
  transition: top 0.6s, translate 0.15s;
}

.tag:hover,
.tag[aria-pressed="true"] {
  translate: 0.6cqw -50%;
  background: hsl(var(--hue) 70% 86%);
}

.edge {
  position: absolute;
  inset: 0 auto 0 0;
  display: grid;
  width: 0.8cqw;
}

.edge span {
  background: hsl(var(--hue) 55% 62%);
}

.name {
  display: block;
  overflow: hidden;
  text-overflow: ellipsis;
  white-space: nowrap;
}

/* A small picture has room for only the dates. The names are still read out. */
@container (width < 470px) {
  .tag {
    padding-block: 3px;
    font-size: 11px;
  }

  .name {
    height: 0;
  }
}
