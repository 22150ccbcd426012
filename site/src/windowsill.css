.progress {
  display: grid;
  gap: 5px;
  margin-left: auto;
  color: #c5d2c4;
  font-size: 12.5px;
  text-decoration: none;
}

.progress b {
  color: #ffe9bd;
}

.track {
  display: flex;
  height: 6px;
  overflow: hidden;
  border-radius: 3px;
  background: #ffffff26;
}

.track span {
  background: linear-gradient(90deg, #78bd5a, #e5432e);
  transition: width 0.8s;
}

h2 {
  margin: 0;
  font: 700 24px/1.2 var(--font-heading);
  color: #ffe9bd;
}

.story {
  max-width: none;
  margin: 2px 0 12px;
  color: #c5d2c4;
}

/* The window has dusk behind its panes, and a wooden sill along its foot. */
.sill {
  display: flex;
  gap: 20px;
  align-items: end;
  padding: 14px 24px 0;
  overflow-x: auto;
  border: 10px solid #8e5e31;
  border-bottom: 18px solid #bb854b;
  border-radius: 8px;
  background:
    linear-gradient(90deg, transparent calc(50% - 4px), #6f4623 0 calc(50% + 4px), transparent 0),
    radial-gradient(circle at 86% 26%, #fff3d6 20px, #fff3d633 22px, transparent 70px),
    radial-gradient(ellipse 45% 26% at 25% 100%, #26403a 99%, transparent),
    radial-gradient(ellipse 55% 36% at 78% 100%, #35504c 99%, transparent),
    linear-gradient(#27395c, #6b5f7d 60%, #d99a6c);
  box-shadow: 0 6px 24px #0006;
}

.plant {
  display: grid;
  flex: 0 0 170px;
}

.sill button {
  flex: none;
  width: auto;
  padding: 0;
  background: none;
  font-size: 14px;
  transition: translate 0.15s;
}

.sill button:hover {
  translate: 0 -4px;
}

@media (width < 720px) {
  .progress {
    flex: 1;
  }

  .sill {
    gap: 10px;
    padding-inline: 4px;
  }
}
