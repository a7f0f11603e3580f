section { outline: none; animation: arrive 0.5s ease-out }
section.rings { background: linear-gradient(160deg, #ffe9a8, var(--paper) 70%) }
section.paper h2 { color: var(--red); font-size: 2rem; line-height: 1.1 }

ul { display: grid; gap: 3px; margin: 0; padding: 0; list-style: none }
li { display: flex; align-items: center; gap: 6px; margin: 0 }
li :global(svg) { flex: none; color: var(--green); stroke-width: 3.5 }
.missed { font-weight: 600 }
.missed :global(svg) { color: var(--red) }

.looking-back { padding: 8px 12px; border-radius: 8px; background: var(--paper-shade) }

footer { display: flex; flex-wrap: wrap; gap: 8px; margin-top: 4px }

@keyframes arrive { from { opacity: 0; transform: translateY(10px) } }

@media (prefers-reduced-motion: reduce) {
  section { animation: none }
}
