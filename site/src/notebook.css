.blank { display: grid; gap: 10px; padding: 10px 0 4px; color: var(--faded); font-size: 0.9rem }
.blank :global(.strand) { opacity: 0.45 }

ol { display: grid; margin: 0; padding: 0; list-style: none }

.entry {
  display: grid;
  gap: 3px;
  margin: 0 -8px;
  padding: 4px 8px 8px;
  border-top: 1px solid var(--rule);
}

.entry { scroll-margin: 16px }
.sounding { background: #fdeab8 }

.heading { display: flex; align-items: center; gap: 2px 8px }
.heading strong { flex: none; font-size: 0.9rem }
.heading :global(.voices) { justify-content: start; margin-right: auto }
.heading button { flex: none; color: var(--faded); font-size: 0.8rem }

.meaning { font-size: 0.85rem }

@media (max-width: 480px), (min-width: 861px) and (max-width: 1140px) {
  .heading { flex-wrap: wrap }
  .heading:has(:global(.voice + .voice)) strong { margin-right: auto }

  .heading:has(:global(.voice + .voice)) :global(.voices) {
    order: 1;
    flex-basis: 100%;
    margin-bottom: 3px;
  }
}
