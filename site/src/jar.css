/* A jar's sizes are in ems, so its font size scales it. */
.jar {
  position: relative;
  display: block;
  width: 7.6em;
  padding-top: 1.2em;
}

.jar::before {
  content: "";
  position: absolute;
  inset: 0 0.7em auto;
  height: 1.25em;
  border-radius: 0.35em 0.35em 0.1em 0.1em;
  background: repeating-linear-gradient(90deg, #d9ae52 0 0.3em, #bd9238 0.3em 0.45em);
}

.glass {
  position: relative;
  display: flex;
  flex-direction: column-reverse;
  height: 11em;
  overflow: hidden;
  border: 0.2em solid #b9d6cfaa;
  border-radius: 1.7em 1.7em 1em 1em;
  background: #b9d6cf2b;
}

.glass::after {
  content: "";
  position: absolute;
  inset: 0.9em auto 0.9em 0.4em;
  width: 0.4em;
  border-radius: 1em;
  background: #ffffff3d;
}

.stripe {
  flex: none;
  background:
    radial-gradient(circle at 30% 40%, #b0825877 0.05em, transparent 0.08em) 0 0 / 1.13em 0.83em,
    radial-gradient(circle at 70% 20%, #b0825855 0.04em, transparent 0.07em) 0 0 / 0.79em 1.07em,
    radial-gradient(circle at 50% 70%, #0007 0.09em, transparent 0.12em) 0 0 / 0.97em 0.59em,
    radial-gradient(circle at 20% 30%, #0005 0.07em, transparent 0.1em) 0 0 / 0.61em 0.73em,
    color-mix(in srgb, hsl(var(--hue) 50% 40%) 9%, #3d2717);
  box-shadow: inset 0 0.1em hsl(var(--hue) 45% 55% / 0.8);
}

.sticker {
  position: absolute;
  inset: auto 1.3em 2.2em;
  display: grid;
  padding: 0.3em 0;
  rotate: -2deg;
  border-radius: 0.2em;
  outline: 1px solid #b8502e77;
  outline-offset: -0.25em;
  background: #fffaf0;
  color: var(--ink);
  font: 1em/1.15 var(--font-heading);
  text-align: center;
}

.stars {
  color: #b57b00;
}

.label {
  width: min(600px, 94vw);
  max-width: none;
}

.sheet {
  display: flex;
  flex-wrap: wrap;
  gap: 20px;
}

.portrait {
  display: grid;
  flex: 1 0 190px;
  place-content: center;
  justify-items: center;
  gap: 12px;
  padding: 20px 0;
  border-radius: 10px;
  background: radial-gradient(#4b5137, var(--wall) 85%);
  font-size: 19px;
}

.plant {
  width: 130px;
}

.words {
  display: grid;
  flex: 9 1 250px;
  gap: 10px;
  align-content: start;
}

.words > * {
  margin: 0;
}

h2 {
  font: 700 24px/1.1 var(--font-heading);
}

h3 {
  font: italic 16px/1 var(--font-heading);
}

ul {
  max-height: 40dvh;
  padding: 0;
  overflow-y: auto;
}

li {
  display: flex;
  gap: 8px;
  align-items: baseline;
  margin: 0;
  padding: 3px 0;
  border-bottom: 1px dotted var(--rule);
}

li::before {
  content: "";
  flex: 0 0 10px;
  height: 10px;
  border-radius: 50%;
  background: hsl(var(--hue) 55% 58%);
}

.name {
  flex: 1;
  overflow-wrap: anywhere;
}

.name small {
  color: var(--faded-ink);
}

.weight {
  font-variant-numeric: tabular-nums;
  white-space: nowrap;
}

@media (width < 560px) {
  .portrait {
    grid-auto-flow: column;
    align-items: end;
    padding: 10px 0;
    font-size: 12px;
  }

  .plant {
    display: grid;
    width: 94px;
  }
}
