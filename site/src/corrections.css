.rulers { display: grid; gap: 7px }

.ruler {
  display: grid;
  grid-template-columns: 4.6rem minmax(0, 1fr) 4.2rem;
  align-items: center;
  gap: 8px;
}

.ruler strong { color: var(--voice); font: 700 0.9rem var(--font-heading) }

.marks { display: grid; grid-template-columns: repeat(11, minmax(0, 1fr)); gap: 4px }
.choice { height: 34px; font-size: 0.85rem; white-space: nowrap }
.choice:nth-child(6) { background: var(--paper-shade) }

.choice.chosen {
  border-color: var(--voice);
  color: white;
  background: var(--voice);
  box-shadow: none;
}

.choice:has(:disabled) { opacity: 1 }
.ruled-out:not(.chosen) { border-color: transparent; color: #a39678; background: none }
.ruled-out span { text-decoration: line-through 1.5px }
.choice.truth { z-index: 1; box-shadow: inset 0 0 0 1.5px var(--paper), 0 0 0 3px #17a05e }

/* A dashed edge and a pencil, which don't rely on color and show on any other kind of mark. */
.choice.pencilled { border-width: 0 }

.pencilled::before {
  content: "";
  position: absolute;
  inset: 0;
  border: 2px dashed;
  border-radius: inherit;
  pointer-events: none;
}

.pencilled :global(svg) {
  position: absolute;
  top: -4px;
  right: -2px;
  box-sizing: border-box;
  width: 15px;
  height: 15px;
  padding: 2px;
  border-radius: 50%;
  color: white;
  background: var(--ink);
  box-shadow: 0 0 0 1px white;
  stroke-width: 2.5;
  pointer-events: none;
  forced-color-adjust: none;
}

.correction { font-size: 0.85rem; font-weight: 600; text-align: end }

footer { display: flex; align-items: center; justify-content: space-between; gap: 12px }
footer p { color: var(--faded); font-size: 0.85rem }

footer button {
  flex: none;
  min-height: 42px;
  padding-inline: 22px;
  font-size: 1rem;
  font-weight: 700;
}

@media (max-width: 560px), (min-width: 861px) and (max-width: 1040px) {
  .ruler { grid-template-columns: 1fr auto; gap: 2px }
  .marks { grid-column: 1 / -1; grid-row: 2; gap: 2px }
  .choice { height: 38px; font-size: 0.78rem }
}
