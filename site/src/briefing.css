section.paper { gap: 4px; padding-block: 10px 14px; font-size: 0.92rem }
h2 { outline: none }
header button { color: var(--faded) }
.best { display: flex; align-items: center; gap: 4px; color: var(--green); font-size: 0.85rem }
.tip + .resume { justify-self: start; margin-top: 6px }

/* The room that's kept for the tip stops the pipe from moving as the words change. */
section .tip {
  display: flex;
  align-items: center;
  box-sizing: content-box;
  min-height: 2lh;
  margin-top: 4px;
  padding: 6px 12px;
  border-radius: 8px;
  color: #123f4a;
  background: #d9ebe6;
  font-size: 0.875rem;
  font-weight: 600;
}

@media (max-width: 560px), (min-width: 861px) and (max-width: 1240px) {
  section .tip { min-height: 3lh }
}
