@import "stet/look";

@palette { color: #b3262d; gray: warm }

:root {
  --night: #12262f;
  --ink: #23201f;
  --paper: #fbf3df;
  --paper-shade: #f0e3c3;
  --rule: #d9c7a0;
  --faded: #6b5d48;
  --red: #b3262d;
  --gold: #f2c35b;
  --green: #1d6b47;

  --radius: 10px;
  --font-heading: "Bookman Old Style", Rockwell, Georgia, "DejaVu Serif", serif;
}

body {
  background: radial-gradient(120% 70% at 50% 0, #1d3d49, var(--night)) fixed var(--night);
}

/* Each singer has a color, which is darker on paper than it is on the stage. */
.bass { --voice: #2b5797; --voice-light: #86b4f7 }
.baritone { --voice: #1d6b47; --voice-light: #7fd9a8 }
.lead { --voice: #b3262d; --voice-light: #ff9a8f }
.tenor { --voice: #7a3e9d; --voice-light: #d7a8f5 }

button.on-night {
  color: var(--paper);
  background: rgb(255 255 255 / 0.07);
  border-color: rgb(255 255 255 / 0.25);
}

button.on-night:hover { background: rgb(255 255 255 / 0.16) }
button.on-night:focus-visible { outline-color: var(--gold) }
