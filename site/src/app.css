.theater {
  display: grid;
  grid-template-columns: minmax(0, 1fr);
  gap: 14px;
  max-width: 1280px;
  margin-inline: auto;
  padding: 14px 24px 32px;
  color: var(--paper);
  background: none;
  align-content: start;
}

header { display: flex; flex-wrap: wrap; align-items: center; justify-content: end; gap: 8px }

h1 { margin: 0 auto 0 0; font-size: clamp(1.15rem, 3.6vw, 1.9rem); letter-spacing: 0 }

/* The word hangs a little below the line that it belongs on. */
h1 em { display: inline-block; color: var(--gold); transform: translateY(0.14em) rotate(4deg) }

/* The octave switch and the mute button stay side by side when the header wraps. */
.listening { display: flex; gap: 8px }
.listening label.switch { padding-inline: 6px; color: inherit; white-space: nowrap }
.listening input:focus-visible { outline-color: var(--gold) }

.show {
  display: grid;
  grid-template-columns: minmax(0, 1fr);
  align-items: start;
  gap: 14px 20px;
  margin: 0;
  padding: 0;
}

.desk { display: grid; grid-template-columns: minmax(0, 1fr); gap: 14px }

@media (min-width: 861px) {
  .show { grid-template-columns: minmax(0, 11fr) minmax(0, 9fr); grid-template-rows: auto 1fr }
  .desk { grid-area: 1 / 2 / 3 }

  /* The marks stay in sight beside a long notebook. */
  .answer { position: sticky; top: 14px }
}

@media (max-width: 560px) {
  .theater { gap: 10px; padding: 10px 10px 24px }
  .show, .desk { gap: 10px }
  h1 { flex-basis: 100%; font-size: min(6.4vw, 1.7rem); text-align: center }
  header button:not(.icon) { flex: 1 }
}
