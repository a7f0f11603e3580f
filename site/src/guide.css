.guide {
  width: min(37rem, 100vw - 24px);
  max-width: none;
  color: var(--ink);
  background: var(--paper);
}

h2 { font: 700 1.5rem var(--font-heading) }
ol { display: grid; gap: 6px; padding-left: 1.3em }
li { margin: 0 }
.aside { color: var(--faded); font-size: 0.85rem }

.example {
  display: grid;
  grid-template-columns: minmax(0, 1fr) auto;
  align-items: end;
  gap: 10px 16px;
  padding: 14px;
  border: 1px solid var(--rule);
  border-radius: 10px;
  background: #fffcf3;
}

.example :global(.strand) { grid-column: 1 / -1 }
.example label { font-weight: 400 }
