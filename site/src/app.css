.theater {
  display: grid;
  gap: 14px;
  max-width: 1280px;
  margin-inline: auto;
  padding: 14px 24px 32px;
  color: var(--paper);
  background: none;
  align-content: start;
}

header { display: flex; flex-wrap: wrap; align-items: center; gap: 8px }

h1 { margin: 0 auto 0 0; font-size: clamp(1.15rem, 3.6vw, 1.9rem); letter-spacing: 0 }

/* The word hangs a little below the line that it belongs on. */
h1 em { display: inline-block; color: var(--gold); transform: translateY(0.14em) rotate(4deg) }

.show {
  margin: 0;
  padding: 0;
  display: grid;
  grid-template-columns: minmax(0, 11fr) minmax(0, 9fr);
  gap: 20px;
  align-items: start;
}

.house, .desk { display: grid; gap: 14px; grid-template-columns: minmax(0, 1fr) }
