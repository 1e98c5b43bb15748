@import "stet/look";
@palette { color: #f2b63c; gray: warm }

:root { --gold: #ffc552; --blue: #58bdff; --font-heading: Georgia, "Times New Roman", serif; }
:root { --tight-columns: minmax(0, 6fr) minmax(0, 5fr) minmax(0, 7.5fr); }
html, body { margin: 0; height: 100%; overflow: hidden; background: #121014; }
canvas { position: fixed; inset: 0; width: 100%; height: 100%; touch-action: none; }

/* The words and the panel let the pointer through to the picture, except on a control. */
header, footer { position: fixed; inset-inline: 0; color: #fff8ea; pointer-events: none; }
footer :is(label, button) { pointer-events: auto; }

header {
  top: 0;
  padding: 0.9rem 1.4rem 8rem;
  background: radial-gradient(64rem 100% at top left, #0b2a48c0, #0b2a4880 45%, #0b2a4818 82%, transparent);
  text-shadow: 0 1px 4px #0b1c2cb0;
}
h1 { margin: 0; font: 1.6rem/1.2 var(--font-heading); }
header p { margin: 0.2rem 0 0; font-size: 0.95rem; }
header small { color: #e6edf2; font-style: italic; }
.keys { display: none; }
canvas:focus-visible { outline-offset: -3px; }
canvas:focus-visible ~ header .keys { display: block; }
header b { margin-inline-end: 0.3em; color: #ffdf9a; }

footer {
  bottom: 0;
  display: flex;
  flex-wrap: wrap;
  align-items: center;
  justify-content: center;
  gap: 0.5rem 1.8rem;
  padding: 1.6rem 1.4rem 0.7rem;
  background: linear-gradient(transparent, #121014e6 35%);
  font-variant-numeric: tabular-nums;
}
footer, footer label { font-size: 0.8rem; font-weight: 400; white-space: nowrap; }

.band {
  flex: 1 1 18rem;
  max-width: 26rem;
  display: flex;
  flex-wrap: wrap;
  justify-content: space-between;
  gap: 0.25rem 0.35rem;
  font-weight: 600;
}
.ground { color: var(--gold); }
.water { color: var(--blue); }
.bar { display: flex; width: 100%; height: 0.6rem; border-radius: 1rem; overflow: hidden; }
.gold { background: var(--gold); }
.skids { background: repeating-linear-gradient(135deg, var(--gold) 0 2px, #6b5020 2px 4px); }
.blue { background: var(--blue); }

/* The line between two pieces takes no room, so that each is as wide as its share. */
.gold + :is(.gold, .skids) { box-shadow: inset 2px 0 #121014; }

/* The row keeps its size however many logs there are, and its figures shrink if they have to. */
.loads { container-type: inline-size; display: flex; flex-wrap: wrap; justify-content: space-between; width: 100%; }
.loads small { color: #bfb4a0; font-size: 0.7rem; font-weight: 400; line-height: 0.9rem; }
.loads ol { display: flex; width: 100%; height: 1rem; margin: 0; padding: 0; list-style: none; }
.loads li {
  flex: 1;
  margin: 0;
  color: var(--gold);
  font-size: min(0.8rem, 100cqw / var(--count) / 3.1);
  line-height: 1rem;
  text-align: center;
}

/* The gauges sit above the panel and take no room in it, so nothing moves when they come or go. */
.oxen {
  position: absolute;
  inset: auto 0 calc(100% - 1.2rem);
  display: flex;
  gap: 1rem;
  width: min(26rem, 100% - 1.6rem);
  margin-inline: auto;
  padding: 0.25rem 0.7rem;
  border-radius: 1rem;
  background: #121014c0;
  font-weight: 600;
}
.gauge { flex: 1; display: grid; grid-template-columns: 6em 1fr; align-items: center; color: #ff9d6e; }
.gauge + .gauge { color: #a5e0b0; }
.gauge > div { height: 0.5rem; border-radius: 1rem; overflow: hidden; background: #fff8ea30; }
.gauge > div > div { height: 100%; background: currentColor; }

.sliders {
  flex: 4 1 42rem;
  max-width: 56rem;
  display: grid;
  grid-template-columns: repeat(6, minmax(0, 1fr));
  gap: 0.2rem 1rem;
  align-items: center;
}
.sliders label { gap: 0; }
.sliders .switch { gap: 0.5rem; align-items: center; line-height: 1.15; white-space: normal; }
input[type="range"] { width: 100%; min-width: 0; height: 1.4rem; margin: 0; }
.reading { color: #bfb4a0; }
.buttons { display: flex; gap: 0.2rem; }
.tucked { display: none; }
.settings { --popover-width: 19.3rem; pointer-events: auto; }
.settings > * { padding: 0.5rem; }

.no-gpu { position: fixed; inset: 45% 1rem auto; color: #fff8ea; text-align: center; }

@media (max-width: 78rem) {
  .sliders { order: 1; flex-basis: 100%; }
}

@media (max-width: 46rem) {
  header, footer { padding-inline: 0.8rem; }
  h1 { font-size: 1.25rem; }
  .sliders { order: 0; grid-template-columns: repeat(3, minmax(0, 1fr)); }
}

/* At their narrowest, each column of sliders is as wide as its longest words. */
.settings .sliders { grid-template-columns: var(--tight-columns); column-gap: 0.5rem; }
@media (max-width: 22rem) {
  .sliders { grid-template-columns: var(--tight-columns); column-gap: 0.5rem; }
}

/* On a small phone the sliders would hide the roots, so they're a tap away. */
@media (max-height: 30rem), (max-width: 46rem) and (max-height: 39rem) {
  header { padding-bottom: 1.5rem; background: linear-gradient(#0b2a48c0, #0b2a4880 60%, transparent); }
  header p { font-size: 0.85rem; }
  footer > .sliders { display: none; }
  .tucked { display: block; }
  .band { order: 1; }
}

/* Held sideways, it has one low row at each edge, with the gauges over the buttons. */
@media (max-height: 30rem) and (orientation: landscape) {
  header { display: flex; flex-wrap: wrap; align-items: baseline; column-gap: 0.8rem; padding: 0.3rem 0.8rem 1.5rem; }
  h1 { font-size: 1rem; }
  header p { order: 1; width: 100%; margin: 0; line-height: 1.2; }
  header small { font-size: 0.7rem; }

  footer {
    display: grid;
    grid-template: "band oxen" 1.7rem "band buttons" / minmax(13.5rem, 26rem) minmax(13.5rem, 20rem);
    gap: 0.2rem 1rem;
    padding: 0.4rem 0.8rem 0.2rem;
    background: linear-gradient(transparent, #121014e6 20%);
  }
  .band { grid-area: band; }
  .oxen { grid-area: oxen; position: static; width: 100%; gap: 0.5rem; padding-inline: 0; background: none; }
  .buttons { grid-area: buttons; justify-content: end; }
}
