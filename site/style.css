@import "stet/look";

@palette { color: #b3262d; gray: warm }

:root {
  --night: #12262f;
  --ink: #23201f;
  --paper: #fbf3df;
  --paper-shade: #f0e3c3;
  --rule: #d9c7a0;
  --faded: #6b5d48;
  --red: #b3262d;
  --gold: #f2c35b;
  --green: #1d6b47;

  --radius: 10px;
  --font-heading: "Bookman Old Style", Rockwell, Georgia, "DejaVu Serif", serif;

  background: var(--night);
}

body { min-height: 100dvh; background: radial-gradient(120% 600px at 50% 0, #1d3d49, var(--night)) }

/* Each singer has a color, which is darker on paper than it is on the stage. */
.bass { --voice: #2b5797; --voice-light: #86b4f7 }
.baritone { --voice: #1d6b47; --voice-light: #7fd9a8 }
.lead { --voice: #b3262d; --voice-light: #ff9a8f }
.tenor { --voice: #7a3e9d; --voice-light: #d7a8f5 }

button.on-night {
  color: var(--paper);
  background: rgb(255 255 255 / 0.07);
  border-color: rgb(255 255 255 / 0.25);
}

button.on-night:hover { background: rgb(255 255 255 / 0.16) }
button.on-night:focus-visible { outline-color: var(--gold) }

.paper {
  display: grid;
  grid-template-columns: minmax(0, 1fr);
  gap: 10px;
  padding: 14px 16px 16px;
  border-radius: 14px;
  color: var(--ink);
  background: var(--paper);
  box-shadow: 0 8px 24px rgb(0 0 0 / 0.3);
}

.paper > header { display: flex; flex-wrap: wrap; align-items: center; gap: 6px 14px }
.paper h2 { margin: 0 auto 0 0; font: 700 1.05rem var(--font-heading); letter-spacing: 0 }
.paper p { margin: 0 }

/* A radio button or a checkbox that's drawn as a tile. The input lies unseen over all of it. */
.choice {
  position: relative;
  display: flex;
  flex-direction: column;
  align-items: center;
  justify-content: center;
  gap: 0;
  border: 1px solid var(--rule);
  border-radius: 8px;
  background: #fffcf3;
  font-weight: 600;
  line-height: 1.3;
}

.choice input {
  position: absolute;
  inset: 0;
  width: 100%;
  height: 100%;
  margin: 0;
  opacity: 0;
  cursor: pointer;
}

.choice:has(:enabled):hover { border-color: var(--ink) }

.choice.chosen {
  border-color: var(--ink);
  background: #f8d988;
  box-shadow: 0 0 0 1px var(--ink);
}

/* A high-contrast mode would take away the colors and rings that tell these tiles from the rest. */
.choice.chosen, .choice.truth { forced-color-adjust: none }

/* Unless such a tile's own color changes, Chromium leaves its text in a dark theme's white. */
@media (forced-colors: active) {
  .choice:where(.chosen, .truth) { color: black }
}

.choice:has(:focus-visible) { outline: 2px solid var(--red); outline-offset: 2px }

label.switch {
  display: flex;
  align-items: center;
  gap: 7px;
  color: var(--faded);
  font-size: 0.85rem;
  font-weight: 400;
}

.toast { color: var(--ink) }

/* A toast may stay until it's dismissed, so the page's end can be scrolled clear of it. */
body:has(.toast) { padding-bottom: 80px }
