.program {
  display: grid;
  grid-template-columns: repeat(5, minmax(0, 1fr));
  gap: 8px;
  border: 0;
  box-shadow: none;
  overflow: visible;
}

.program :global([role=tab]) {
  display: flex;
  justify-content: center;
  gap: 8px;
  min-height: 36px;
  margin: 0;
  padding: 0 8px;
  border: 1px solid rgb(255 255 255 / 0.2);
  border-radius: 8px;
  color: #d5e0df;
  background: none;
  box-shadow: none;
  font-family: var(--font-heading);
}

.program :global([role=tab]:hover) { background: rgb(255 255 255 / 0.1) }
.program :global([role=tab]:focus-visible) { outline: 2px solid white; outline-offset: 2px }

.program :global([role=tab][aria-selected=true]) {
  border-color: var(--gold);
  color: var(--ink);
  background: var(--gold);
}

.number { font-weight: 700 }

.record {
  display: flex;
  align-items: center;
  gap: 2px;
  padding: 1px 7px;
  border-radius: 99px;
  color: white;
  background: var(--green);
  font: 600 0.75rem var(--font-sans);
}

@media (max-width: 1040px) {
  .title { position: absolute; width: 1px; height: 1px; overflow: hidden; clip-path: inset(50%) }
  .program { gap: 5px }
  .program :global([role=tab]) { gap: 4px; padding: 0 2px }
}
