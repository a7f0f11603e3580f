.blank { display: grid; gap: 10px; padding: 10px 0 4px; color: var(--faded); font-size: 0.9rem }
.blank :global(.strand) { opacity: 0.45 }

ol { display: grid; margin: 0; padding: 0; list-style: none }

.entry { display: grid; gap: 3px; margin: 0 -8px; padding: 4px 8px 8px; border-top: 1px solid var(--rule) }
.sounding { background: #fdeab8 }

.heading { display: flex; align-items: center; gap: 2px 8px }
.heading strong { flex: none; font-size: 0.9rem }
.heading :global(.voices) { justify-content: start; margin-right: auto }
.heading button { flex: none; color: var(--faded); font-size: 0.8rem }

.meaning { font-size: 0.85rem }
