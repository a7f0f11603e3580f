#report { scroll-margin: 16px }

.findings { display: grid; gap: 6px; margin-top: 10px; font-size: 0.9rem }
.findings p { color: var(--faded); font-size: 0.85rem }

ul { margin: 0; padding: 0 0 0 10px; border-left: 4px solid var(--voice); list-style: none }
li { margin: 2px 0 }
