@import "stet/look";

@palette { color: #b8502e; gray: warm }

:root {
  --font-heading: "Iowan Old Style", "Palatino Linotype", Palatino, Georgia, "Liberation Serif", serif;
  --font-size: 14px;
  --radius: 8px;
  --wall: #1b2b27;
  --paper: #f7efdf;
  --ink: #35261b;
  --faded-ink: #6d5b49;
  --rule: #dccdb0;
}

html,
body {
  background: var(--wall);
}

/* The room is a green paneled wall, with a lamp over the bin. */
.room {
  min-height: 100dvh;
  padding: 0 20px 40px;
  color: var(--paper);
  background:
    radial-gradient(ellipse 520px 620px at 50% 240px, #ffd98a2b, transparent),
    repeating-linear-gradient(90deg, transparent 0 86px, #0000001f 86px 88px),
    var(--wall);
}

.masthead,
main,
.room > footer {
  max-width: 1440px;
  margin-inline: auto;
}

.masthead {
  display: flex;
  flex-wrap: wrap;
  gap: 8px 24px;
  align-items: center;
  justify-content: space-between;
  padding-block: 12px;
}

.masthead h1 {
  font-size: 28px;
  line-height: 1.1;
  color: #ffe9bd;
}

.masthead p {
  margin: 2px 0 0;
  color: #c5d2c4;
}

/* These buttons stand against the dark wall. */
:is(.masthead, .room > footer) button {
  background: #ffffff1f;
  color: var(--paper);
}

:is(.masthead, .room > footer) button:enabled:hover {
  background: #ffffff33;
}

.room > footer {
  display: flex;
  flex-wrap: wrap;
  gap: 8px 24px;
  align-items: center;
  justify-content: space-between;
  margin-top: 24px;
  color: #c5d2c4;
}

.room > footer p {
  margin: 0;
}

main {
  display: grid;
  grid-template-columns: minmax(0, 1fr);
  gap: 32px;
}

.bench {
  display: grid;
  grid-template: "kitchen stage notes" / 316px minmax(0, 1fr) 300px;
  gap: 16px;
  align-items: start;
}

/* The bin is as large as it can be while all of it stays in the window. */
.stage {
  grid-area: stage;
  justify-self: center;
  width: min(100%, max(480px, (100dvh - 130px) * 660 / 760));
}

.notes {
  display: grid;
  grid-area: notes;
  gap: 16px;
}

dialog,
.toast {
  background: var(--paper);
  color: var(--ink);
}

.panel {
  display: grid;
  gap: 10px;
  padding: 14px;
  border-radius: 12px;
  background: var(--paper);
  color: var(--ink);
  box-shadow: 0 6px 24px #0006;
}

.panel h2 {
  margin: 0;
  font: 700 20px/1.1 var(--font-heading);
}

.panel > button {
  justify-self: stretch;
}

:where(.panel, dialog) button:where(:not(.primary, .danger, .ghost, .plain)) {
  background: #e8d9b9;
}

:where(.panel, dialog) button:where(:not(.primary, .danger, .plain):enabled:hover) {
  background: #dcc9a0;
}

.panel p {
  margin: 0;
}

.verdict {
  padding: 8px 10px;
  border-radius: 8px;
  background: #eadfc6;
  font-size: 13px;
  line-height: 1.35;
}

.verdict.good {
  background: #dce8c8;
  color: #2b4718;
}

.verdict.bad,
.readings .bad {
  background: #f8d8c8;
  color: #86260c;
}

.panel h3 {
  margin: 0;
  font: 600 12px/1.2 var(--font-sans);
  color: var(--faded-ink);
}

.readings {
  display: grid;
  grid-template-columns: repeat(3, 1fr);
  gap: 6px;
  margin: 0;
}

.readings > div {
  padding: 5px 8px;
  border-radius: 8px;
  background: #fffaf0;
  line-height: 1.25;
}

.readings dt {
  font-size: 11.5px;
  font-weight: 400;
  color: var(--faded-ink);
}

.readings dd {
  margin: 0;
  font-size: 15px;
  font-weight: 700;
  font-variant-numeric: tabular-nums;
  white-space: nowrap;
}

/* On a tablet, the bin stays in view while the panels scroll beside it. */
@media (width < 1120px) {
  .room {
    padding-bottom: 90px;
  }

  .toasts {
    --toasts-inset: auto 10px 72px auto;
  }

  .bench {
    grid-template: "stage tray" auto "stage kitchen" auto "stage inspector" 1fr / minmax(0, 1fr) 316px;
  }

  .notes {
    display: contents;
  }

  .tray {
    grid-area: tray;
  }

  .inspector {
    grid-area: inspector;
  }

  .stage {
    position: sticky;
    top: 8px;
  }
}

@media (width < 720px) {
  .room {
    padding-inline: 10px;
  }

  .masthead h1 {
    font-size: 26px;
  }

  .bench {
    grid-template: "stage" "inspector" "tray" "kitchen" / minmax(0, 1fr);
    gap: 12px;
  }

  .stage {
    position: static;
  }
}
