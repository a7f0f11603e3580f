.choices { display: grid; grid-auto-flow: column; grid-auto-columns: minmax(0, 1fr); gap: 6px }

.note { justify-content: start; gap: 3px; padding: 6px 4px 8px }
.note strong { font: 700 1.15rem var(--font-heading) }

.voices { display: flex; flex-wrap: wrap; justify-content: center; gap: 3px }

.voice {
  padding: 1px 7px;
  border-radius: 99px;
  color: white;
  background: var(--voice);
  font-size: 0.75rem;
  font-weight: 600;
  white-space: nowrap;
}

.mouthpiece { display: grid; grid-template-columns: auto minmax(0, 1fr) 10.2rem; gap: 10px }
#bend-title { align-self: center; color: var(--faded); font-size: 0.85rem }
.mouthpiece .choice { min-height: 46px }
.mouthpiece small { color: inherit; opacity: 0.8; font-size: 0.7rem; font-weight: 400 }

#blow { height: auto; min-height: 50px; padding-inline: 8px; font-size: 1rem; font-weight: 700 }
#blow svg { width: 34px; height: 34px; fill: #4b3208 }
#blow g { transition: transform 0.4s }
.rim { fill: var(--gold) }
.plate { fill: #fff1c9 }
.blown { filter: drop-shadow(0 0 6px #fff1c9) }

.breaths { display: flex; align-items: center; gap: 4px; color: var(--faded); font-size: 0.85rem }

.breaths i {
  width: 11px;
  height: 11px;
  border: 2px solid #2c7a8c;
  border-radius: 50%;
  background: #2c7a8c;
}

.breaths i:first-of-type { margin-left: 4px }
.breaths .spent { border-color: var(--rule); background: none }

@media (max-width: 480px), (min-width: 861px) and (max-width: 1100px) {
  .mouthpiece { grid-template-columns: auto minmax(0, 1fr) }
  #blow { grid-column: 1 / -1 }
  .note .voice { padding-inline: 5px; font-size: 0.68rem }
}
